// Searches for the calls of a composition's first part.
//
// A draft that goes wrong early can spend any budget on endings that never work. So the draft that
// will try everything takes turns with fresh ones, which choose at random, follow a guide and are
// soon abandoned. Only the thorough draft can show that there's no such part.
import random
import ./budget { Budget, OutOfBudget, paid_by_the_row }
import ./draft { Draft }
import ./goal { Goal }
import ./guide { Guide }
import ./moves { Move }
import ./outcome { Outcome }

// A stage is long enough to reach the end of the run and then try some other endings.
const lengths_per_stage = 4

// Fresh drafts go at least this far beyond the shortest length, where the range allows it.
const least_spread = 256

// A turn has three stages: the thorough draft goes on, the guide grows, and a fresh draft is tried.
type Stage = thorough | guide | fresh(Draft)

// The search can be paused at any move. It's on the turn of this `number`, whose fresh draft keeps
// to the `narrowed` goal, and its stage has `left` rows to go.
pub type Composer {
  pub readonly goal: read Goal,
  pub readonly moves: [List<Move>],
  thorough: Draft,
  guide: Guide? = none,
  dice: random.Rng,
  number: Int = 1,
  narrowed: Goal,
  stage: Stage = :thorough,
  left: Int,
}

pub fn Composer.new(goal: Goal, moves: [List<Move>]) -> Composer {
  require 0 < goal.shortest <= goal.longest and goal.parts > 0
  claim result.goal == goal and result.moves == moves and result.has_missed_nothing()

  var dice = random.new(0)
  narrowed = Goal { ..goal, longest: pick_longest(goal, 1, edit dice) }
  Composer {
    goal,
    moves,
    thorough: Draft.new(goal, moves, none),
    dice,
    narrowed,
    left: stage_rows(narrowed),
  }
}

// This is why the thorough draft's `:impossible` can be believed.
pub spec fn Composer.has_missed_nothing(self) -> Bool {
  every part: List<List<Int>> {
    if @goal.wants(part) and @goal.can_give(@moves, part, 0, @goal.start, 0) {
      @thorough.has_yet_to_try(part, @goal)
    }
  }
}

// Goes on for about this many rows. Returns none if that doesn't settle the search. Where it pauses
// makes no difference to what it tries.
pub fn Composer.advance(edit self, rows: Int, edit budget: Budget) -> Outcome? fails OutOfBudget {
  require rows > 0
  claim paid_by_the_row(old budget, budget) and @goal == old @goal and @moves == old @moves
  claim if fails { budget.left <= 0 }
  claim if succeeds and result is none { old budget.left - budget.left >= rows }

  // It only gives up if no choice of moves would do.
  claim if succeeds and (old self).has_missed_nothing() {
    match result {
      none => @has_missed_nothing()
      some(:impossible) => not @goal.can_be_met(@moves)
      some(:found(_)) => true
    }
  }

  before = budget
  while budget.spent_since(before) < rows {
    decreases (max(budget.left, 0), @stage.stages_to_thorough())
    invariant @goal == old @goal
      and @moves == old @moves
      and if (old self).has_missed_nothing() { @has_missed_nothing() }

    before_stage = budget
    allowed = min(@left, rows - budget.spent_since(before))
    if @work_on_stage(allowed, edit budget) is some(outcome) { return outcome }
    spent = budget.spent_since(before_stage)
    @left -= spent
    if @left <= 0 or spent < allowed { @begin_next_stage(edit budget) }
  }

  none
}

spec fn Stage.stages_to_thorough(self) -> Int {
  match self {
    :thorough => 0
    :guide => 2
    :fresh(_) => 1
  }
}

// Works out fewer rows than this only if the stage has nothing more to do.
fn Composer.work_on_stage(edit self, rows: Int, edit budget: Budget) -> Outcome? fails OutOfBudget {
  require rows > 0

  match edit @stage {
    :thorough => return @thorough.advance(rows, @goal, none, edit budget)
    :guide => if edit @guide is some(table) { table.grow(rows, edit budget) }
    :fresh(draft) => if draft.advance(rows, @narrowed, @guide, edit budget) is some(:found(part)) {
      return :found(part)
    }
  }

  none
}

fn Composer.begin_next_stage(edit self, edit budget: Budget) fails OutOfBudget {
  match @stage {
    :thorough => {
      // A guide needs the later parts' heads. If there are any, it waits for a draft to suggest
      // them.
      if @guide is none and not @goal.has_later_parts() {
        @guide = Guide.new(@goal, @moves, [], edit budget)
      }

      @stage = :guide
    }
    :guide => @stage = :fresh(Draft.new(@narrowed, @moves, random.new(@dice.next())))
    :fresh(draft) => {
      if @guide is none {
        if draft.suggest_heads(stage_rows(@narrowed), @goal, edit @dice, edit budget)
            is some(heads) {
          @guide = Guide.new(@goal, @moves, heads, edit budget)
        }
      } else if @goal.has_later_parts() and is_square(@number) {
        // No run may have these heads, so others get a go. Each lasts longer, to grow a larger
        // table.
        @guide = none
      }

      @number += 1
      @narrowed.longest = pick_longest(@goal, @number, edit @dice)
      @stage = :thorough
    }
  }

  @left = stage_rows(@narrowed)
}

fn stage_rows(goal: Goal) -> Int {
  goal.longest.saturating_mul(goal.parts).saturating_mul(lengths_per_stage)
}

// A guide only helps near a draft's longest length, so each turn has its own. Every second turn may
// go twice as far beyond the shortest, every fourth four times and so on, so that a wide range
// spreads its budget over lengths of all sizes.
fn pick_longest(goal: Goal, turn_number: Int, edit dice: random.Rng) -> Int {
  require goal.shortest <= goal.longest and turn_number > 0
  claim goal.shortest <= result <= goal.longest

  width = goal.longest - goal.shortest
  spread =
    min(width, max(goal.shortest, least_spread).saturating_mul(1 << turn_number.trailing_zeros()))

  // The end of a range is often the length that's hoped for, so that gets half of the turns.
  goal.shortest + if dice.below(2) == 0 or spread == 0 { spread } else { dice.below(spread) }
}

fn is_square(number: Int) -> Bool { number.isqrt() * number.isqrt() == number }
