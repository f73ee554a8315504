// Steers a draft toward the end of its part, by a table of the rows that are near it.
//
// With many items, a draft has almost no chance of ending on the right row by luck. It has a far
// better one of meeting some row in this table, which is worked out backward from the end, nearest
// rows first. With two or more parts, a guide also settles their heads in advance, so a draft
// learns at once if a row would repeat in a later part.
//
// The table of endings has a set of rows for each number of changes, which suits one length. This
// one has a distance for each row, so that it serves a range. It may rule out drafts that would
// work, so the thorough draft never has a guide.
import ./budget { Budget, OutOfBudget, paid_by_the_row }
import ./goal { Goal }
import ./moves { Move }
import ./room { bytes_per_entry, bytes_per_row, capacity }
import ./tracks { Tracks }

// A row at a point of the pattern.
data Spot { at: Int, row: List<Int> }

// A move from the point `at`. Rearranging a row by `backward` undoes it.
data Step { at: Int, move: read Move, backward: List<Int> }

// The spot at this index of the table, which the table has yet to look back from.
data Waiting { distance: Int, index: Size }

// A distance is a number of changes, plus `call_weight` for each call. That weight is the changes
// that a part has for each of its calls, so where calls are scarce, the table favors saving them.
pub type Guide {
  goal: read Goal,
  pub readonly later_heads: List<List<Int>>,
  is_spared: List<Bool>,
  call_weight: Int,
  tracks: Tracks,
  steps: List<Step> = [],
  distances: Map<Spot, Int> = Map(),
  waiting: Heap<Waiting> = Heap(),
  room: Int = capacity,
}

// It's given the head of each part but the first.
pub fn Guide.new(
  goal: Goal,
  moves: [List<Move>],
  take later_heads: List<List<Int>>,
  edit budget: Budget,
) -> Guide fails OutOfBudget {
  claim paid_by_the_row(old budget, budget)
  claim if fails { budget.left <= 0 }

  is_spared = goal.opening().map(item => {
    goal.is_unaffected[item] or later_heads.any(head => goal.is_unaffected[head[item]])
  })

  call_weight = goal.shortest / max(goal.most_calls, 1)
  tracks = Tracks.new(moves, goal.start, is_spared.size)
  var guide = Guide { goal, later_heads, is_spared, call_weight, tracks }
  for at, choices in moves {
    if not guide.tracks.reach(at) { continue }
    for move in choices { guide.add_step(at, move, edit budget) }
  }

  // The first part may end on any head from which the parts would visit all the others.
  for number in 1..goal.parts {
    if number.gcd(goal.parts) == 1 { guide.add(goal.start, copy guide.later_heads[number - 1], 0) }
  }

  guide
}

// If the run may end anywhere, this also adds the rows from which the move comes home.
fn Guide.add_step(edit self, at: Int, move: Move, edit budget: Budget) fails OutOfBudget {
  from move
  claim paid_by_the_row(old budget, budget)
  claim if fails { budget.left <= 0 }

  var backward = @goal.opening()
  for index, change in move.leg.changes {
    backward = budget.work_out(change.sources, backward)
    if @goal.may_end_anywhere() and @tracks.allow(at, backward) {
      @add_before(at, move, copy backward, index + 1)
    }
  }

  @steps.push(Step { at, move, backward })
}

// Records that this move from this row leads to the end, at this distance if it's not a call.
fn Guide.add_before(edit self, at: Int, move: Move, take row: List<Int>, plain_distance: Int) {
  if move.affected.any(position => @is_spared[row[position]]) { return }
  @add(at, row, plain_distance + move.call_count() * @call_weight)
}

fn Guide.add(edit self, at: Int, take row: List<Int>, distance: Int) {
  if @is_full() { return }
  index = @distances.position_or_insert(Spot { at, row }, Int.max_value())
  if distance >= @distances.value_at(index) { return }
  @distances.value_at(index) = distance
  @waiting.push(Waiting { distance, index }, is_nearer)
  @room -= @bytes_per_spot()
}

fn is_nearer(one: Waiting, other: Waiting) -> Bool { one.distance < other.distance }

// Works out about this many more rows, unless the table is complete or full.
pub fn Guide.grow(edit self, rows: Int, edit budget: Budget) fails OutOfBudget {
  claim paid_by_the_row(old budget, budget)
  claim if fails { budget.left <= 0 }

  before = budget
  while budget.spent_since(before) < rows and not @is_full() {
    decreases (max(budget.left, 0), @waiting.size)

    next = @waiting.pop(is_nearer) else return
    spot = copy @distances.key_at(next.index)
    for index in 0..@steps.size {
      step = @steps[index]
      if step.move.leg.next != spot.at { continue }
      row = budget.work_out(spot.row, step.backward)
      @add_before(step.at, step.move, row, next.distance + step.move.leg.changes.size)
    }
  }
}

fn Guide.is_full(self) -> Bool { @room < @bytes_per_spot() }

// A spot has an entry in `waiting` as well as its row in `distances`.
fn Guide.bytes_per_spot(self) -> Int { bytes_per_entry + bytes_per_row(@is_spared.size) }

// Whether every part leaves the unaffected items alone, if the first part affects these.
pub fn Guide.spares(self, affected: [Int]) -> Bool { not affected.any(item => @is_spared[item]) }

// Whether the end is out of reach from this row, for a draft with so many changes and calls left.
pub fn Guide.rules_out(self, at: Int, row: [Int], changes: Int, calls: Int) -> Bool {
  // Spare calls count for no more than the changes do, or they'd hide how near the end is.
  reach = changes + min(min(calls, changes) * @call_weight, changes)
  if @waiting.peek() is some(next) and reach > next.distance { return false }
  not (@distances.get(Spot { at, row: copy row }) is some(distance) and distance <= reach)
}
