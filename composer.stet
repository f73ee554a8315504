// Searches for the calls of a composition's first part.
//
// A draft that goes wrong early can spend any budget on endings that never work. So the draft that
// will try everything takes turns with fresh ones, which choose at random, follow a guide and are
// soon abandoned. Only the thorough draft can show that there's no such part.
import random
import ./budget { Budget, OutOfBudget, rearranged }
import ./draft { Draft, Outcome }
import ./goal { Goal }
import ./guide { Guide }

// A turn is long enough to reach the end of the run and then try some other endings.
const lengths_per_turn = 4

// Fresh drafts go at least this far beyond the shortest length, where the range allows it.
const least_spread = 256

// Works out at most `rows` rows. The turns don't depend on that, so a larger budget only goes on
// from where a smaller one stopped.
pub fn find_part(goal: Goal, rows: Int) -> Outcome fails OutOfBudget {
  require 0 < goal.shortest <= goal.longest and goal.parts > 0
  claim if succeeds { rearranged.calls.size <= max(rows, 0) }
  claim if fails { rearranged.calls.size == max(rows, 0) }

  // It only gives up if no choice of moves would do.
  claim if succeeds and result is :impossible { not goal.can_be_met() }

  var budget = Budget(rows), dice = random.new(0), number = 0
  var thorough = Draft.new(goal, none), guide: Guide? = none
  loop {
    decreases max(budget.left, 0)
    invariant rearranged.calls.size == rows - budget.left and budget.left >= min(rows, 0)

    // This is why the thorough draft's `:impossible` can be believed.
    invariant every part: List<List<Int>> {
      if goal.wants(part) and goal.can_give(part, 0, goal.start, 0) {
        thorough.has_yet_to_try(part, goal)
      }
    }

    number += 1
    narrowed = Goal { ..goal, longest: pick_longest(goal, number, edit dice) }
    turn = narrowed.longest.saturating_mul(goal.parts).saturating_mul(lengths_per_turn)
    if thorough.advance(turn, goal, none, edit budget) is some(outcome) { return outcome }

    if guide is none and goal.parts == 1 { guide = Guide.new(goal, [], edit budget) }
    if edit guide is some(table) { table.grow(turn, edit budget) }
    var fresh = Draft.new(narrowed, random.new(dice.next()))
    if fresh.advance(turn, narrowed, guide, edit budget) is some(:found(part)) {
      return :found(part)
    }

    if guide is none {
      if fresh.suggest_heads(turn, goal, edit dice, edit budget) is some(heads) {
        guide = Guide.new(goal, heads, edit budget)
      }
    } else if goal.parts > 1 and is_square(number) {
      // No run may have these heads, so others get a go. Each lasts longer, to grow a larger table.
      guide = none
    }
  }
}

// A guide only helps near a draft's longest length, so each turn has its own. Every second turn may
// go twice as far beyond the shortest, every fourth four times and so on, so that a wide range
// spreads its budget over lengths of all sizes.
fn pick_longest(goal: Goal, turn_number: Int, edit dice: random.Rng) -> Int {
  require goal.shortest <= goal.longest and turn_number > 0
  claim goal.shortest <= result <= goal.longest

  width = goal.longest - goal.shortest
  spread =
    min(width, max(goal.shortest, least_spread).saturating_mul(1 << turn_number.trailing_zeros()))

  // The end of a range is often the length that's hoped for, so that gets half of the turns.
  goal.shortest + if dice.below(2) == 0 or spread == 0 { spread } else { dice.below(spread) }
}

fn is_square(number: Int) -> Bool { number.isqrt() * number.isqrt() == number }
