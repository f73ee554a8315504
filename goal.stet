// What the first part of a composition has to be like. Each item is its position in the opening
// row.
//
// A part's opening row is its head. The parts have the same changes, so each row of a later part is
// a row of the first, with each item replaced by the one that's in its place in that part's head.
part proofs/goal

import ./budget { Budget, OutOfBudget, paid_by_the_row }
import ./calls { Detour }
import ./change { looked_up }
import ./conditions {
  calls_before, carried, is_periodic, is_within_laps, later_points_add_calls, leaves_alone,
  some_parts_later, the_parts_share_the_changes,
}
import ./distinct { is_distinct }
import ./legs { Leg, gives, is_between_variations, leg_taken, stop_at, the_plan_takes_a_leg }
import ./moves { Move, Repertoire, is_move_at }
import ./plan {
  Plan, changes_are_numbered, fits_in_code, is_well_formed, keeps_to, later_points_add_changes,
  leads_to,
}
import ./run { is_round_trip }
import ./search { Question }

// The lengths and the calls are those of one part, which begins at the pattern's point `start`.
pub data Goal {
  start: Size,
  parts: Int,
  shortest: Int,
  longest: Int,
  most_calls: Int,
  is_unaffected: List<Bool>,
}

pub fn Goal.opening(self) -> List<Int> { List.filled_by(@is_unaffected.size, item => item) }

// A run of one part only has to come home, so it may end anywhere, even inside a leg. Each of two
// or more has to end at the start, or the next couldn't have the same changes.
pub fn Goal.may_end_anywhere(self) -> Bool { @parts == 1 }

// Whether a part may end with this leg's change of this index.
pub fn Goal.may_end_with(self, leg: Leg, index: Int) -> Bool {
  @may_end_anywhere() or (index == leg.changes.size - 1 and leg.next == @start)
}

// The point at which a leg has to stop so that a part can end. Every leg stops at 0 anyway.
pub fn Goal.part_end(self) -> Size {
  if @may_end_anywhere() { 0 } else { @start }
}

// How many laps a part has if it ends on this pass. One that has to end at a start above 0 is then
// partway through a pass, which it shares with the next part. Any other counts that pass.
pub fn Goal.laps_to(self, pass: Int) -> Int {
  if @part_end() == 0 { pass + 1 } else { pass }
}

// Without later parts, there are no heads to choose, and the run ends on its opening row.
pub fn Goal.has_later_parts(self) -> Bool { @parts > 1 }

// If the goal is for one length and nothing else, returns the same question for a Search.
pub fn Goal.plain_question(self, legs: [List<Leg>]) -> Question? {
  if @has_later_parts() or @shortest < @longest { return none }

  // A run can't have more calls than changes.
  if @most_calls < @longest or @is_unaffected.has(true) { return none }
  Question { legs, start: @start, width: @is_unaffected.size, length: @longest }
}

// Whether a part with this head leaves the unaffected items alone, if the first part affects these.
pub fn Goal.spares(self, head: [Int], affected: [Int]) -> Bool {
  affected.all(item => not @is_unaffected[head[item]])
}

// Whether the first part, if it has these rows and then ends on `end`, repeats into a whole run
// that's accepted and leaves the unaffected items alone.
pub fn Goal.is_met_by(
  self,
  rows: Set<List<Int>>,
  end: [Int],
  affected: [Int],
  edit budget: Budget,
) -> Bool fails OutOfBudget {
  claim paid_by_the_row(old budget, budget)
  claim if fails { budget.left <= 0 }
  claim if succeeds and @repeats_into_a_run(rows.keys(), end) and @may_affect_all(end, affected) {
    result
  }

  heads = @later_heads(rows.key_at(0), end, edit budget) else return false
  if not heads.all(head => @spares(head, affected)) { return false }

  // If any two parts share a row, then so do the first and some other.
  for row in rows {
    if repeats_later(row, rows, heads, edit budget) { return false }
  }

  true
}

// Returns the head of each part but the first, which ends on `end`. Returns none unless the last
// part is the first one to come home.
fn Goal.later_heads(self, opening: [Int], end: [Int], edit budget: Budget) -> List<List<Int>>?
    fails OutOfBudget {
  claim paid_by_the_row(old budget, budget)
  claim if fails { budget.left <= 0 }
  claim if succeeds and @comes_home_last(opening, end) {
    result is some(heads)
      and heads.size == @parts - 1
      and every index, head in heads { head == head_of(index + 1, end) }
  }

  if not @has_later_parts() {
    return if end == opening { [] } else { none }
  }

  var heads = List<List<Int>>(), head = copy end
  for number in 1..@parts {
    invariant head == head_of(number, end) and heads.size == number - 1

    if head == opening { return none }
    next = budget.work_out(end, head)
    heads.push(replace(edit head, next))
  }

  if head == opening { heads } else { none }
}

// Whether this row of the first part becomes one of `rows` in a part with one of these heads.
pub fn repeats_later(
  row: [Int],
  rows: Set<List<Int>>,
  heads: [List<Int>],
  edit budget: Budget,
) -> Bool fails OutOfBudget {
  claim paid_by_the_row(old budget, budget)
  claim if fails { budget.left <= 0 }
  claim if succeeds and result {
    any head in heads { rows.has(looked_up(head, row)) }
  }

  for head in heads {
    if rows.has(budget.work_out(head, row)) { return true }
  }

  false
}

// Suggests the head of each part but the first. Calls that lead to `row` and affect these items
// could be made again and again until they came home, and the heads are evenly spaced on the way.
// Returns none if they can't be, or if that would take more than `most` rows.
pub fn Goal.heads_from(
  self,
  row: [Int],
  affected: [Int],
  most: Int,
  edit budget: Budget,
) -> List<List<Int>>? fails OutOfBudget {
  claim paid_by_the_row(old budget, budget)
  claim if fails { budget.left <= 0 }

  opening = @opening()
  var visited = List<List<Int>>(), head = copy row
  while head != opening {
    decreases max(budget.left, 0)

    if visited.size >= most or not @spares(head, affected) { return none }
    next = budget.work_out(row, head)
    visited.push(replace(edit head, next))
  }

  times = visited.size + 1
  if times % @parts != 0 { return none }
  List.filled_by(@parts - 1, index => copy visited[(index + 1) * (times / @parts) - 1])
}

// Some choice of moves gives a first part that meets the goal.
pub spec fn Goal.can_be_met(self, moves: [List<Move>]) -> Bool {
  any part: List<List<Int>> { @wants(part) and @can_give(moves, part, 0, @start, 0) }
}

// No moves meet the goal, or no legs answer its plain question.
pub spec fn Goal.is_ruled_out(self, repertoire: Repertoire) -> Bool {
  not @can_be_met(repertoire.moves)
    or (@plain_question(repertoire.legs) is some(question) and not question.has_an_answer())
}

// The rows of a first part, with the one that it ends on, that a search would be right to find.
pub spec fn Goal.wants(self, part: [List<Int>]) -> Bool {
  length = part.size - 1
  length > 0
    and @shortest <= length <= @longest
    and part[0] == range_list(0, @is_unaffected.size)
    and is_distinct(part[..length])
    and @repeats_into_a_run(part[..length], part[length])
}

spec fn Goal.repeats_into_a_run(self, rows: [List<Int>], end: [Int]) -> Bool {
  rows.size > 0 and @comes_home_last(rows[0], end) and every number in 1..@parts {
    every row in rows { not rows.has(looked_up(head_of(number, end), row)) }
  }
}

spec fn Goal.comes_home_last(self, opening: [Int], end: [Int]) -> Bool {
  @parts > 0
    and head_of(@parts, end) == opening
    and every number in 1..@parts { head_of(number, end) != opening }
}

// The row that this many parts lead to, if the first ends on `end`.
spec fn head_of(number: Int, end: [Int]) -> [Int] {
  if number <= 1 { end } else { looked_up(end, head_of(number - 1, end)) }
}

// No part has an unaffected item in the place that this one has in the first.
spec fn Goal.may_affect(self, end: [Int], item: Int) -> Bool {
  @is_unaffected.get(item) != true and every number in 1..@parts {
    if head_of(number, end).get(item) is some(other) { @is_unaffected.get(other) != true }
  }
}

pub spec fn Goal.may_affect_all(self, end: [Int], items: [Int]) -> Bool {
  every item in items { @may_affect(end, item) }
}

// Some choice of moves gives the rest of the part, from the row of this number and this point of
// the pattern, after this many calls.
pub spec fn Goal.can_give(
  self,
  moves: [List<Move>],
  part: [List<Int>],
  number: Int,
  at: Int,
  calls: Int,
) -> Bool {
  0 <= at < moves.size and any move in moves[at] { @can_give_by(moves, part, number, calls, move) }
}

// The same, if the first of those moves is this one.
pub spec fn Goal.can_give_by(
  self,
  moves: [List<Move>],
  part: [List<Int>],
  number: Int,
  calls: Int,
  move: Move,
) -> Bool {
  decreases part.size - number

  if move.leg.changes.size == 0 or not gives(move.leg.changes, part, number) { return false }
  made = calls + if move.leg.variation is none { 0 } else { 1 }
  if made > @most_calls or not @allows(part, number, move) { return false }
  end = number + move.leg.changes.size
  if end >= part.size - 1 {
    return @parts == 1 or (end == part.size - 1 and move.leg.next == @start)
  }

  0 <= move.leg.next < moves.size
    and any next in moves[move.leg.next] { @can_give_by(moves, part, end, made, next) }
}

// The move leaves the unaffected items alone in every part, if it's made from this row of the
// first.
pub spec fn Goal.allows(self, part: [List<Int>], number: Int, move: Move) -> Bool {
  0 <= number < part.size and every position in move.affected {
    if part[number].get(position) is some(item) { @may_affect(part[part.size - 1], item) }
  }
}
