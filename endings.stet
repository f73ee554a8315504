// The rows from which a run can still come home in time, worked out backward from its end.
//
// With many items, a walk has almost no chance of ending on the opening row by luck. It has a far
// better one of meeting some row in this table. Repeats are ignored here, so the table can have
// rows that won't work, but it never leaves out one that would. The walks still try everything
// that it has no room to cover.
import ./budget { Budget, OutOfBudget, paid_by_the_row }
import ./change { Change, rows_worked_out }
import ./legs { Leg, can_give, can_give_by, gives }
import ./room { bytes_per_entry, bytes_per_row, capacity }

// A point of the pattern, reached after this many changes.
pub data Stop { changes: Int, at: Int }

fn Stop.after(self, leg: Leg) -> Stop {
  Stop { changes: @changes + leg.changes.size, at: leg.next }
}

// The work has two stages. The first finds the stops at which a run could begin a leg, and has
// looked beyond the first `explored` of `stops`. The second takes them from the end of `waiting`,
// latest first, and adds them to the table.
pub type Endings {
  legs: [List<Leg>],
  length: Int,
  home: Set<List<Int>>,
  stops: Set<Stop>,
  explored: Size = 0,
  waiting: List<Stop> = [],
  table: Map<Stop, Set<List<Int>>> = Map(),
  pub readonly allowance: Int = 0,
  room: Int = capacity,
}
  // The table never leaves out a row that would work.
  claim every rows: List<List<Int>> {
    if rows.size > 0 and rows.size == @length + 1 and @home.has(rows[@length]) {
      every stop, known in @table {
        if 0 <= stop.changes < @length and can_give(@legs, rows, stop.changes, stop.at) {
          known.has(rows[stop.changes])
        }
      }
    }
  }

pub fn Endings.new(legs: [List<Leg>], start: Size, opening: [Int], length: Int) -> Endings {
  from legs

  Endings {
    legs,
    length,
    home: Set.of([copy opening]),
    stops: Set.of([Stop { changes: 0, at: start }]),
  }
}

pub spec fn Endings.is_for(self, legs: [List<Leg>], opening: [Int], length: Int) -> Bool {
  @legs == legs and @home.has(opening) and @length == length
}

// Whether it's known that no legs lead home from this row at this stop.
pub fn Endings.rules_out(self, stop: Stop, row: [Int]) -> Bool {
  @table.get(stop) is some(rows) and not rows.has(row)
}

// A piece of the work is looking beyond one stop, or adding one to the table. It's done whole or
// not at all. Its cost is the rows that it works out, or if it only looks, one for each leg.
data Piece { stop: Stop, cost: Size, bytes: Int }

// Does work that costs up to this many rows, and saves the rest of that allowance for the next
// call. The budget pays only for the rows that are worked out.
pub fn Endings.grow(edit self, rows: Int, edit budget: Budget) fails OutOfBudget {
  claim paid_by_the_row(old budget, budget)
  claim if fails { budget.left <= 0 }
  claim @allowance >= min(old @allowance + rows, 0)

  @allowance += rows
  while @next_piece() is some(piece) {
    decreases (max(@allowance, 0), @stops.size - @explored, @waiting.size)

    @work_on(piece, edit budget)
  }
}

// Grows just as `grow` does, but pays each piece's whole cost first. So it never begins one that it
// can't finish, and it can run out with some of the budget left.
pub fn Endings.grow_paying_ahead(edit self, rows: Int, edit budget: Budget) fails OutOfBudget {
  claim rows_worked_out() <= old budget.left - budget.left
  claim min(old budget.left, 0) <= budget.left <= old budget.left
  claim old budget.left - budget.left == old @allowance + rows - @allowance
  claim @allowance >= min(old @allowance + rows, 0)

  // It never runs out for having set too little aside.
  claim if fails { budget.left < @allowance }

  @allowance += rows
  while @next_piece() is some(piece) {
    decreases (max(@allowance, 0), @stops.size - @explored, @waiting.size)

    var paid = budget.set_aside(piece.cost)
    @work_on(piece, edit paid)
  }
}

// Returns none if the table is complete, or its allowance or its room is too small for more.
fn Endings.next_piece(self) -> Piece? {
  piece = if @explored < @stops.size {
    stop = @stops.key_at(@explored)
    leg_count = @legs[stop.at].size
    Piece { stop, cost: leg_count, bytes: leg_count * bytes_per_entry }
  } else {
    stop = try @waiting.last()
    row_count = @legs[stop.at].sum(leg => @targets(stop, leg).size)
    Piece { stop, cost: @cost(stop), bytes: row_count * bytes_per_row(@home.key_at(0).size) }
  }

  if piece.cost <= @allowance and piece.bytes <= @room { piece } else { none }
}

fn Endings.work_on(edit self, piece: Piece, edit budget: Budget) fails OutOfBudget {
  @allowance -= piece.cost
  @room -= piece.bytes
  if @explored < @stops.size {
    @explore(piece.stop)
  } else {
    @table[piece.stop] = @rows_leading_home(piece.stop, edit budget)
    _ = @waiting.pop()
  }
}

fn Endings.explore(edit self, stop: Stop) {
  for leg in @legs[stop.at] {
    if not @is_last(stop, leg) { @stops.add(stop.after(leg)) }
  }

  @explored += 1
  if @explored == @stops.size { @waiting = @stops.keys().sorted_by(known => known.changes) }
}

// The rows make a whole run, which ends at home.
spec fn Endings.is_finished(self, rows: [List<Int>]) -> Bool {
  rows.size > 0 and rows.size == @length + 1 and @home.has(rows[@length])
}

// How many rows have to be worked out to add this stop to the table.
fn Endings.cost(self, stop: Stop) -> Size {
  claim result == @legs[stop.at].sum(leg => @leg_cost(stop, leg))

  var cost = 0
  for leg in @legs[stop.at] {
    cost += @targets(stop, leg).size * @changes_used(stop, leg).size
  }

  cost
}

spec fn Endings.leg_cost(self, stop: Stop, leg: Leg) -> Int {
  claim result >= 0

  left = max(@length - stop.changes, 0)
  if leg.changes.size >= left { return @home.size * left }
  next = Stop { changes: stop.changes + leg.changes.size, at: leg.next }
  targets = @table.get(next) else return 0
  targets.size * leg.changes.size
}

fn Endings.rows_leading_home(self, stop: Stop, edit budget: Budget) -> Set<List<Int>>
    fails OutOfBudget {
  spec cost = @legs[stop.at].sum(leg => @leg_cost(stop, leg))

  claim paid_by_the_row(old budget, budget) and old budget.left - budget.left <= cost
  claim if fails { budget.left <= 0 and old budget.left < cost }
  claim every run: List<List<Int>> {
    if succeeds
        and @is_finished(run)
        and 0 <= stop.changes < @length
        and can_give(@legs, run, stop.changes, stop.at) {
      result.has(run[stop.changes])
    }
  }

  var rows = Set<List<Int>>()
  for index, leg in @legs[stop.at] {
    invariant old budget.left - budget.left
      <= @legs[stop.at][..index].sum(done => @leg_cost(stop, done))

    // A run has to leave the stop by some leg, and the legs so far have added all their rows.
    invariant every run: List<List<Int>> {
      every done in 0..index {
        if @is_finished(run)
            and 0 <= stop.changes < @length
            and can_give_by(@legs, run, stop.changes, @legs[stop.at][done]) {
          rows.has(run[stop.changes])
        }
      }
    }

    targets = @targets(stop, leg)
    changes = @changes_used(stop, leg)
    add_rows_before(targets, changes, edit rows, edit budget)
  }

  rows
}

// Adds each row from which these changes lead to one of the targets.
fn add_rows_before(
  targets: Set<List<Int>>,
  changes: [Change],
  edit rows: Set<List<Int>>,
  edit budget: Budget,
) fails OutOfBudget {
  claim paid_by_the_row(old budget, budget)
    and old budget.left - budget.left <= targets.size * changes.size
  claim if fails {
    budget.left <= 0 and old budget.left < targets.size * changes.size
  }

  claim every row in old rows { rows.has(row) }
  claim every run: List<List<Int>> {
    every number in 0..run.size - changes.size {
      if succeeds and gives(changes, run, number) and targets.has(run[number + changes.size]) {
        rows.has(run[number])
      }
    }
  }

  for index in 0..targets.size {
    invariant every run: List<List<Int>> {
      every number in 0..run.size - changes.size {
        if gives(changes, run, number) and targets.keys()[..index].has(run[number + changes.size]) {
          rows.has(run[number])
        }
      }
    }

    rows.put(row_before(targets.key_at(index), changes, edit budget))
  }
}

fn row_before(target: [Int], changes: [Change], edit budget: Budget) -> List<Int>
    fails OutOfBudget {
  claim paid_by_the_row(old budget, budget) and old budget.left - budget.left <= changes.size
  claim if fails { budget.left <= 0 and old budget.left < changes.size }
  claim every run: List<List<Int>> {
    every number in 0..run.size - changes.size {
      if succeeds and gives(changes, run, number) and target == run[number + changes.size] {
        result == run[number]
      }
    }
  }

  var row = copy target
  for index, change in reverse changes {
    invariant every run: List<List<Int>> {
      every number in 0..run.size - changes.size {
        if gives(changes, run, number) and target == run[number + changes.size] {
          row == run[number + index]
        }
      }
    }

    row = budget.work_out(row, change.sources)
  }

  row
}

// The rows that this leg has to lead to.
fn Endings.targets(self, stop: Stop, leg: Leg) -> read Set<List<Int>> {
  if @is_last(stop, leg) { @home } else { @table[stop.after(leg)] }
}

fn Endings.is_last(self, stop: Stop, leg: Leg) -> Bool {
  leg.changes.size >= @length - stop.changes
}

// A run can end partway through its last leg.
fn Endings.changes_used(self, stop: Stop, leg: Leg) -> [Change] {
  leg.changes.first_items(@length - stop.changes)
}
