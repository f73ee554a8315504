// Searches for the calls of a composition's first part. Its drafts and the table of its guide take
// turns, as turns.stet describes.
import random
import ./budget { Budget, OutOfBudget }
import ./draft { Draft }
import ./goal { Goal }
import ./guide { Guide }
import ./moves { Move }
import ./outcome { Outcome }
import ./turns { Stage, TakesTurns }

// Fresh drafts go at least this far beyond the shortest length, where the range allows it.
const least_spread = 256

// The search can be paused at any move. It's on the turn of this `number`, whose fresh draft keeps
// to the `narrowed` goal, and its stage has `left` rows to go.
pub type Composer {
  pub readonly goal: read Goal,
  pub readonly moves: [List<Move>],
  thorough: Draft,
  guide: Guide? = none,
  dice: random.Rng,
  number: Int = 1,
  narrowed: Goal,
  stage: Stage<Draft> = :thorough,
  left: Int,
}

pub fn Composer.new(goal: Goal, moves: [List<Move>]) -> Composer {
  require 0 < goal.shortest <= goal.longest and goal.parts > 0
  claim result.goal == goal and result.moves == moves and result.is_sound()

  var dice = random.new(0)
  narrowed = Goal { ..goal, longest: pick_longest(goal, 1, edit dice) }
  Composer {
    goal,
    moves,
    thorough: Draft.new(goal, moves, none),
    dice,
    narrowed,
    left: stage_rows(narrowed),
  }
}

pub Composer is TakesTurns {
  fn rows_left(self) -> Int { @left }

  fn work_on_stage(edit self, rows: Int, edit budget: Budget) -> Outcome? fails OutOfBudget {
    before = budget
    match edit @stage {
      :thorough => if @thorough.advance(rows, @goal, none, edit budget) is some(outcome) {
        return outcome
      }
      :table => if edit @guide is some(table) { table.grow(rows, edit budget) }
      :fresh(draft) => if draft.advance(rows, @narrowed, @guide, edit budget)
          is some(:found(part)) {
        return :found(part)
      }
    }

    // A stage that spent less than it was given has nothing more to do.
    spent = budget.spent_since(before)
    @left = if spent < rows { 0 } else { @left - spent }
    none
  }

  fn begin_next_stage(edit self, edit budget: Budget) fails OutOfBudget {
    match @stage {
      :thorough => {
        // If there are later parts, a guide has to wait for a draft to suggest their heads.
        if @guide is none and not @goal.has_later_parts() {
          @guide = Guide.new(@goal, @moves, [], edit budget)
        }

        @stage = :table
      }
      :table => @stage = :fresh(Draft.new(@narrowed, @moves, random.new(@dice.next())))
      :fresh(draft) => {
        if @guide is none {
          if draft.suggest_heads(stage_rows(@narrowed), @goal, edit @dice, edit budget)
              is some(heads) {
            @guide = Guide.new(@goal, @moves, heads, edit budget)
          }
        } else if @goal.has_later_parts() and is_square(@number) {
          // No run may have these heads, so others get a go. Each lasts longer, to grow a larger
          // table.
          @guide = none
        }

        @number += 1
        @narrowed.longest = pick_longest(@goal, @number, edit @dice)
        @stage = :thorough
      }
    }

    @left = stage_rows(@narrowed)
  }

  spec fn stages_to_thorough(self) -> Int { @stage.stages_to_thorough() }

  spec fn has_the_question_of(self, other: Composer) -> Bool {
    @goal == other.goal and @moves == other.moves
  }

  spec fn has_an_answer(self) -> Bool { @goal.can_be_met(@moves) }

  spec fn is_sound(self) -> Bool {
    every part: List<List<Int>> {
      if @goal.wants(part) and @goal.can_give(@moves, part, 0, @goal.start, 0) {
        @thorough.has_yet_to_try(part, @goal)
      }
    }
  }
}

fn stage_rows(goal: Goal) -> Int { turns.stage_rows(goal.longest.saturating_mul(goal.parts)) }

// A guide only helps near a draft's longest length, so each turn has its own. Every second turn may
// go twice as far beyond the shortest, every fourth four times and so on, so that a wide range
// spreads its budget over lengths of all sizes.
fn pick_longest(goal: Goal, turn_number: Int, edit dice: random.Rng) -> Int {
  require goal.shortest <= goal.longest and turn_number > 0
  claim goal.shortest <= result <= goal.longest

  width = goal.longest - goal.shortest
  spread =
    min(width, max(goal.shortest, least_spread).saturating_mul(1 << turn_number.trailing_zeros()))

  // The end of a range is often the length that's hoped for, so that gets half of the turns.
  goal.shortest + if dice.below(2) == 0 or spread == 0 { spread } else { dice.below(spread) }
}

fn is_square(number: Int) -> Bool { number.isqrt() * number.isqrt() == number }
