// What the first part of a composition has to be like. Each item is its position in the opening
// row.
//
// A part's opening row is its head. The parts have the same changes, so each row of a later part is
// a row of the first, with each item replaced by the one that's in its place in that part's head.
//
// If the pattern has a start, each later part also has the changes that the first one skips. Their
// rows are a join, from where one part ends, and a part's head is the row that its join leads to.
part proofs/goal

import ./budget { Budget, OutOfBudget, is_exact, looked_up }
import ./calls { Detour }
import ./change { Change }
import ./conditions {
  a_part_later, calls_before, carried, is_periodic, later_points_add_calls, leaves_alone,
  makes_a_call, some_parts_later, the_join_is_plain, the_parts_share_the_changes,
}
import ./distinct { is_distinct }
import ./legs { Leg, are_legs_of, gives, is_between_variations, leg_taken, the_plan_takes_a_leg }
import ./moves { Move, are_moves_of, is_move_at }
import ./plan {
  Plan, changes_are_numbered, is_well_formed, keeps_to, later_points_add_changes, leads_to,
}
import ./run { is_round_trip }

// The lengths and the calls are those of the first part, which begins after the pattern's `skipped`
// changes.
pub data Goal {
  moves: [List<Move>],
  skipped: [Change],
  parts: Int,
  shortest: Int,
  longest: Int,
  most_calls: Int,
  is_unaffected: [Bool],
}

pub fn Goal.start(self) -> Size { @skipped.size }

pub fn Goal.opening(self) -> List<Int> { List.filled_by(@is_unaffected.size, item => item) }

// Whether a part with this head leaves the unaffected items alone, if the first part affects these.
pub fn Goal.spares(self, head: [Int], affected: [Int]) -> Bool {
  affected.all(item => not @is_unaffected[head[item]])
}

// Whether the first part, if it has these rows and then ends on `end`, repeats into a whole run
// that's accepted and leaves the unaffected items alone.
pub fn Goal.is_met_by(
  self,
  rows: Set<List<Int>>,
  end: [Int],
  affected: [Int],
  edit budget: Budget,
) -> Bool fails OutOfBudget {
  claim is_exact(old budget, budget)
  claim if fails { budget.left <= 0 }
  claim if succeeds and @repeats_into_a_run(rows.keys(), end) and @may_affect_all(end, affected) {
    result
  }

  heads = @later_heads(rows.key_at(0), end, edit budget) else return false
  if not heads.all(head => @spares(head, affected)) { return false }

  // If any two parts share a row, then so do the first and some other.
  for row in rows {
    if repeats_later(row, rows, heads, edit budget) { return false }
  }

  heads.is_empty() or @skipped.is_empty() or @has_new_joins(rows, end, heads, edit budget)
}

// Whether the joins repeat no row, of a part or of a join.
fn Goal.has_new_joins(
  self,
  rows: Set<List<Int>>,
  end: [Int],
  heads: [List<Int>],
  edit budget: Budget,
) -> Bool fails OutOfBudget {
  require heads.size > 0
  claim is_exact(old budget, budget)
  claim if fails { budget.left <= 0 }
  claim if succeeds and @are_later_heads(heads, end) and @joins_are_new(rows.keys(), end) { result }

  var join = Set<List<Int>>(), next = copy end
  for index, change in @skipped {
    invariant next == @joined(end, index) and join.keys() == @join(end)[..index]

    if rows.has(next) or not join.put(next) { return false }
    next = budget.work_out(next, change.sources)
  }

  for row in rows {
    if repeats_later(row, join, heads, edit budget) { return false }
  }

  // No join follows the last part.
  middle_heads = heads[..heads.size - 1]
  for row in join {
    if repeats_later(row, rows, middle_heads, edit budget) { return false }
    if repeats_later(row, join, middle_heads, edit budget) { return false }
  }

  true
}

// Returns the head of the part after one that ends on this row.
fn Goal.head_after(self, end: [Int], edit budget: Budget) -> List<Int> fails OutOfBudget {
  claim is_exact(old budget, budget)
  claim if fails { budget.left <= 0 }
  claim if succeeds { result == @joined(end, @skipped.size) }

  var row = copy end
  for change in @skipped { row = budget.work_out(row, change.sources) }
  row
}

// Returns the head of each part but the first, which ends on `end`. Returns none unless the last
// part is the first one to come home.
fn Goal.later_heads(self, opening: [Int], end: [Int], edit budget: Budget) -> List<List<Int>>?
    fails OutOfBudget {
  claim is_exact(old budget, budget)
  claim if fails { budget.left <= 0 }
  claim if succeeds and @comes_home_last(opening, end) {
    result is some(heads) and @are_later_heads(heads, end)
  }

  if @parts == 1 {
    return if end == opening { [] } else { none }
  }

  var heads: List<List<Int>> = [@head_after(end, edit budget)]
  for number in 1..@parts - 1 {
    invariant heads.size == number
      and every index, head in heads { head == @head_of(index + 1, end) }

    if heads[number - 1] == opening { return none }
    heads.push(budget.work_out(heads[0], heads[number - 1]))
  }

  last = heads[heads.size - 1]
  if last != opening and budget.work_out(last, end) == opening { heads } else { none }
}

// Whether this row of the first part becomes one of `rows` in a part with one of these heads.
pub fn repeats_later(
  row: [Int],
  rows: Set<List<Int>>,
  heads: [List<Int>],
  edit budget: Budget,
) -> Bool fails OutOfBudget {
  claim is_exact(old budget, budget)
  claim if fails { budget.left <= 0 }
  claim if succeeds and result {
    any head in heads { rows.has(looked_up(head, row)) }
  }

  for head in heads {
    if rows.has(budget.work_out(head, row)) { return true }
  }

  false
}

// Suggests the head of each part but the first. Calls that lead to `end` and affect these items
// could be made again and again until they came home, and the heads are evenly spaced on the way.
// Returns none if they can't be, or if that would take more than `most` rows.
pub fn Goal.heads_from(
  self,
  end: [Int],
  affected: [Int],
  most: Int,
  edit budget: Budget,
) -> List<List<Int>>? fails OutOfBudget {
  claim is_exact(old budget, budget)
  claim if fails { budget.left <= 0 }

  opening = @opening()
  row = @head_after(end, edit budget)
  var visited = List<List<Int>>(), head = copy row
  while head != opening {
    decreases max(budget.left, 0)

    if visited.size >= most or not @spares(head, affected) { return none }
    next = budget.work_out(row, head)
    visited.push(replace(edit head, next))
  }

  // The last part ends at home, so if another followed, this would be its head.
  beyond = @head_after(opening, edit budget)
  times = visited.size + 1
  spacing = try @spacing(times, if beyond == opening { 0 } else { 1 + try visited.find(beyond) })
  List.filled_by(@parts - 1, index => copy visited[(index + 1) * spacing % times - 1])
}

// The least step around a ring of this size that gets to `target` when each part has taken it, and
// takes the parts to different places.
fn Goal.spacing(self, size: Int, target: Int) -> Int? {
  if @parts > size { return none }

  // The first row of each join is on the ring too, as many steps behind as a head is ahead.
  places = if @skipped.is_empty() { @parts } else { 2 * @parts - 1 }
  for step in 1..size {
    if step * @parts % size == target and size / step.gcd(size) >= places { return step }
  }

  none
}

// Some choice of moves gives a first part that meets the goal.
pub spec fn Goal.can_be_met(self) -> Bool {
  any part: List<List<Int>> { @wants(part) and @can_give(part, 0, @skipped.size, 0) }
}

// The rows of a first part, with the one that it ends on, that a search would be right to find.
pub spec fn Goal.wants(self, part: [List<Int>]) -> Bool {
  length = part.size - 1
  length > 0
    and @shortest <= length <= @longest
    and part[0] == range_list(0, @is_unaffected.size)
    and is_distinct(part[..length])
    and @repeats_into_a_run(part[..length], part[length])
}

spec fn Goal.repeats_into_a_run(self, rows: [List<Int>], end: [Int]) -> Bool {
  rows.size > 0
    and @comes_home_last(rows[0], end)
    and @never_become(rows, rows, @parts, end)
    and (@parts == 1 or @joins_are_new(rows, end))
}

spec fn Goal.joins_are_new(self, rows: [List<Int>], end: [Int]) -> Bool {
  join = @join(end)
  is_distinct(join)
    and (every row in join { not rows.has(row) })
    and @never_become(rows, join, @parts, end)
    and @never_become(join, rows, @parts - 1, end)
    and @never_become(join, join, @parts - 1, end)
}

// None of these rows becomes one of the others in a later part, among the first so many parts.
spec fn Goal.never_become(
  self,
  rows: [List<Int>],
  others: [List<Int>],
  parts: Int,
  end: [Int],
) -> Bool {
  every number in 1..parts {
    every row in rows { not others.has(looked_up(@head_of(number, end), row)) }
  }
}

spec fn Goal.comes_home_last(self, opening: [Int], end: [Int]) -> Bool {
  @parts > 0
    and (if @parts == 1 { end } else { looked_up(@head_of(@parts - 1, end), end) }) == opening
    and every number in 1..@parts { @head_of(number, end) != opening }
}

spec fn Goal.are_later_heads(self, heads: [List<Int>], end: [Int]) -> Bool {
  heads.size == @parts - 1 and every index, head in heads { head == @head_of(index + 1, end) }
}

// The head that follows this many parts, if the first ends on `end`.
spec fn Goal.head_of(self, number: Int, end: [Int]) -> [Int] {
  second = @joined(end, @skipped.size)
  if number <= 1 { second } else { looked_up(second, @head_of(number - 1, end)) }
}

// The rows from the end of the first part up to the head of the second, which isn't one of them.
spec fn Goal.join(self, end: [Int]) -> [List<Int>] {
  range_list(0, @skipped.size).map(count => @joined(end, count))
}

// The row that so many of the skipped changes lead to from this one.
spec fn Goal.joined(self, end: [Int], count: Int) -> [Int] {
  if not (0 < count <= @skipped.size) { return end }
  looked_up(@joined(end, count - 1), @skipped[count - 1].sources)
}

// No part has an unaffected item in the place that this one has in the first.
pub spec fn Goal.may_affect(self, end: [Int], item: Int) -> Bool {
  @is_unaffected.get(item) != true and every number in 1..@parts {
    if @head_of(number, end).get(item) is some(other) { @is_unaffected.get(other) != true }
  }
}

pub spec fn Goal.may_affect_all(self, end: [Int], items: [Int]) -> Bool {
  every item in items { @may_affect(end, item) }
}

// Some choice of moves gives the rest of the part, from the row of this number and this point of
// the pattern, after this many calls.
pub spec fn Goal.can_give(self, part: [List<Int>], number: Int, at: Int, calls: Int) -> Bool {
  0 <= at < @moves.size and any move in @moves[at] { @can_give_by(part, number, calls, move) }
}

// The same, if the first of those moves is this one.
pub spec fn Goal.can_give_by(self, part: [List<Int>], number: Int, calls: Int, move: Move) -> Bool {
  decreases part.size - number

  if move.leg.changes.size == 0 or not gives(move.leg.changes, part, number) { return false }
  made = calls + if move.leg.variation is none { 0 } else { 1 }
  if made > @most_calls or not @allows(part, number, move) { return false }
  end = number + move.leg.changes.size
  if end >= part.size - 1 {
    return @parts == 1 or (end == part.size - 1 and move.leg.next == 0)
  }

  0 <= move.leg.next < @moves.size
    and any next in @moves[move.leg.next] { @can_give_by(part, end, made, next) }
}

// The move leaves the unaffected items alone in every part, if it's made from this row of the
// first.
pub spec fn Goal.allows(self, part: [List<Int>], number: Int, move: Move) -> Bool {
  0 <= number < part.size and every position in move.affected {
    if part[number].get(position) is some(item) { @may_affect(part[part.size - 1], item) }
  }
}
