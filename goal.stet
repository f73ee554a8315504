// What the first part of a composition has to be like. Each item is its position in the opening
// row.
//
// A part's opening row is its head. The parts have the same changes, so each row of a later part is
// a row of the first, with each item replaced by the one that's in its place in that part's head.
import ./budget { Budget, OutOfBudget, is_exact }
import ./moves { Move }

// The lengths and the calls are those of one part.
pub data Goal {
  moves: [List<Move>],
  parts: Int,
  shortest: Int,
  longest: Int,
  most_calls: Int,
  is_unaffected: [Bool],
}

pub fn Goal.opening(self) -> List<Int> { List.filled_by(@is_unaffected.size, item => item) }

// Whether a part with this head leaves the unaffected items alone, if the first part affects these.
pub fn Goal.spares(self, head: [Int], affected: [Int]) -> Bool {
  affected.all(item => not @is_unaffected[head[item]])
}

// Whether the first part, if it has these rows and then ends on `end`, repeats into a whole run
// that's accepted and leaves the unaffected items alone.
pub fn Goal.is_met_by(
  self,
  rows: Set<List<Int>>,
  end: [Int],
  affected: [Int],
  edit budget: Budget,
) -> Bool fails OutOfBudget {
  claim is_exact(old budget, budget)
  claim if fails { budget.left <= 0 }

  heads = @later_heads(rows.key_at(0), end, edit budget) else return false
  if not heads.all(head => @spares(head, affected)) { return false }

  // If any two parts share a row, then so do the first and some other.
  for row in rows {
    if repeats_later(row, rows, heads, edit budget) { return false }
  }

  true
}

// Returns the head of each part but the first, which ends on `end`. Returns none unless the last
// part is the first one to come home.
fn Goal.later_heads(self, opening: [Int], end: [Int], edit budget: Budget) -> List<List<Int>>?
    fails OutOfBudget {
  claim is_exact(old budget, budget)
  claim if fails { budget.left <= 0 }

  if @parts == 1 {
    return if end == opening { [] } else { none }
  }

  var heads = List<List<Int>>(), head = copy end
  for _ in 1..@parts {
    if head == opening { return none }
    next = budget.work_out(end, head)
    heads.push(replace(edit head, next))
  }

  if head == opening { heads } else { none }
}

// Whether this row of the first part becomes one of `rows` in a part with one of these heads.
pub fn repeats_later(
  row: [Int],
  rows: Set<List<Int>>,
  heads: [List<Int>],
  edit budget: Budget,
) -> Bool fails OutOfBudget {
  claim is_exact(old budget, budget)
  claim if fails { budget.left <= 0 }

  for head in heads {
    if rows.has(budget.work_out(head, row)) { return true }
  }

  false
}

// Suggests the head of each part but the first. Calls that lead to `row` and affect these items
// could be made again and again until they came home, and the heads are evenly spaced on the way.
// Returns none if they can't be, or if that would take more than `most` rows.
pub fn Goal.heads_from(
  self,
  row: [Int],
  affected: [Int],
  most: Int,
  edit budget: Budget,
) -> List<List<Int>>? fails OutOfBudget {
  claim is_exact(old budget, budget)
  claim if fails { budget.left <= 0 }

  opening = @opening()
  var visited = List<List<Int>>(), head = copy row
  while head != opening {
    decreases max(budget.left, 0)

    if visited.size >= most or not @spares(head, affected) { return none }
    next = budget.work_out(row, head)
    visited.push(replace(edit head, next))
  }

  times = visited.size + 1
  if times % @parts != 0 { return none }
  List.filled_by(@parts - 1, index => copy visited[(index + 1) * (times / @parts) - 1])
}
