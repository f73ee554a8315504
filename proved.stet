// The rules about runs, stated from a user's side and in terms of the public calls alone. Generic
// code is proved only for the types that it's used with, so this also has it proved for Text.
import ./change { Change }
import ./conditions { carried }
import ./plan { leads_to, plain_changes_go_round }
import ./weave { Call, ComposeResult, Conditions, Pattern, Run, SearchResult, Until, Variation }

pub fn expand(
  items: [Text],
  changes: Str,
  variations: [Variation],
  until: Until,
  calls: [Call],
) -> Run<Text> {
  // No item is ever lost or doubled, and no stranger gets in.
  claim if succeeds {
    every row in result.rows {
      row.size == items.size and every item in items { row.has(item) } and every i in 0..row.size {
        every j in 0..i { row[i] != row[j] }
      }
    }
  }

  Pattern.new(items, changes, variations).expand(until, calls)
}

// Wherever the pattern and its calls hold a position still, its item stays. Every other item
// trades places with a neighbor.
pub proof fn only_the_held_positions_stay(pattern: Pattern<Text>, until: Until, calls: [Call]) {
  claim if pattern.expand(until, calls) returns run {
    every number in 0..run.length() {
      (before, after) = (run.rows[number], run.rows[number + 1])
      pattern.plan(calls).change(number) is some(change) and every position, item in before {
        if change.sources[position] == position {
          after[position] == item
        } else {
          after[position] != item and any beside in [position - 1, position + 1] {
            after.get(beside) == item and before.get(beside) == after[position]
          }
        }
      }
    }
  }
}

// With no calls, a run goes round and round the pattern from its start, and never skips a change or
// makes one twice. This doesn't rely on how a plan divides the changes into passes.
pub proof fn a_plain_run_goes_round_from_the_start(pattern: Pattern<Text>, until: Until) {
  spec plan = pattern.plan([])

  claim if pattern.expand(until, []) returns run {
    every number in 0..run.length() {
      change = plan.changes[(plan.start + number) % plan.changes.size]
      leads_to(run.rows[number], change, run.rows[number + 1])
    }
  }

  prove every number: Int {
    if number >= 0 and plan.change(number) is some(change) {
      change == plan.changes[(plan.start + number) % plan.changes.size]
    }
  } by {
    plain_changes_go_round(plan, number + 1, 0)
  }
}

pub fn path(run: Run<Text>, item: Text) -> List<Int>? {
  // Someone who follows a path never has to jump.
  claim if result is some(places) {
    every row in 1..places.size { places[row - 1] - 1 <= places[row] <= places[row - 1] + 1 }
  }

  run.path(item)
}

// Two people who follow their paths never stand in the same place.
pub proof fn paths_never_collide(run: Run<Text>, one: Text, other: Text) {
  claim if one != other and run.path(one) is some(first) and run.path(other) is some(second) {
    every number in 0..run.rows.size { first[number] != second[number] }
  }
}

pub fn search(pattern: Pattern<Text>, length: Int, budget: Int) -> SearchResult<Text> {
  // What a search finds is never rejected afterward.
  claim if result is :found(solution) { solution.run.verdict() is :accepted }

  pattern.search(length, budget)
}

pub fn compose(
  pattern: Pattern<Text>,
  conditions: Conditions<Text>,
  budget: Int,
) -> ComposeResult<Text> {
  // What's composed is never rejected afterward.
  claim if succeeds and result is :found(found) { found.run.verdict() is :accepted }

  // Nobody is handed a run that's too short to count or too long to ring, or has too many calls.
  claim if succeeds and result is :found(found) {
    max(conditions.shortest, 1) <= found.run.length() <= conditions.longest
      and found.calls.size <= (conditions.most_calls else found.calls.size)
  }

  pattern.compose(conditions, budget)
}

// Whether a call leaves an item alone is defined by `carried`, which is where the item really goes.
pub proof fn an_item_goes_where_it_is_carried(
  changes: [Change],
  rows: [List<Text>],
  position: Int,
) {
  require rows.size == changes.size + 1 and 0 <= position < rows[0].size
  require every number, change in changes { leads_to(rows[number], change, rows[number + 1]) }
  claim rows[changes.size].get(carried(changes, position)) == rows[0][position]

  if changes.size > 0 {
    an_item_goes_where_it_is_carried(changes[..changes.size - 1], rows[..changes.size], position)
  }
}
