// How both searches share a budget among their three kinds of work.
//
// A depth-first search that goes wrong early can spend any budget on endings that never work. So a
// thorough one, which will try everything, takes turns with fresh ones, which choose at random and
// are soon abandoned. Between the two, a table grows that steers them toward the end of the run.
//
// A Search and a Composer differ in what they do in each stage, because their tables do:
// - A Search's table never rules out a run that would work, so every walk uses it, and any of them
//   can show that there's no run. It grows by whole pieces, so it saves what a stage doesn't spend.
// - A Composer's table may rule out a part that would work, so only the fresh drafts use it, and
//   only the thorough one can show that there's no part. It grows by the row, and its stage ends
//   early if it has nothing to do. Between stages, it may be replaced, which costs rows too.
import ./budget { Budget, OutOfBudget, paid_by_the_row }
import ./outcome { Outcome }

// The stages of a turn, in order.
pub type Stage<Fresh> = thorough | table | fresh(Fresh)

// The thorough stage always spends something, so this is why the turns can't go on for nothing.
pub spec fn Stage.stages_to_thorough(self) -> Int {
  match self {
    :thorough => 0
    :table => 2
    :fresh(_) => 1
  }
}

// A stage is long enough to reach the end of the run and then try some other endings.
const lengths_per_stage = 4

pub fn stage_rows(length: Int) -> Int { length.saturating_mul(lengths_per_stage) }

pub trait TakesTurns {
  // How many rows the stage has to go.
  rows_left(self) -> Int

  // Goes on with the stage for about this many of those. Returns none if that settles nothing.
  work_on_stage(edit self, rows: Int, edit budget: Budget) -> Outcome? fails OutOfBudget
    require rows > 0

  begin_next_stage(edit self, edit budget: Budget) fails OutOfBudget

  spec stages_to_thorough(self) -> Int
  spec has_the_question_of(self, other: Self) -> Bool
  spec has_an_answer(self) -> Bool

  // It hasn't passed over any answer, which is why its `:impossible` can be believed.
  spec is_sound(self) -> Bool
}

// Goes on for about this many rows. Returns none if that doesn't settle the search. Where it pauses
// makes no difference to what it tries.
pub fn TakesTurns.advance(edit self, rows: Int, edit budget: Budget) -> Outcome? fails OutOfBudget {
  spec was_sound = (old self).is_sound()

  require rows > 0
  claim paid_by_the_row(old budget, budget) and @has_the_question_of(old self)
  claim if fails { budget.left <= 0 }
  claim if succeeds and result is none { old budget.left - budget.left >= rows }

  // It only gives up if no calls would do.
  claim if was_sound and succeeds and result is none { @is_sound() }
  claim if was_sound and succeeds and result is some(:impossible) { not @has_an_answer() }

  before = budget
  while budget.spent_since(before) < rows {
    decreases (max(budget.left, 0), @stages_to_thorough(), max(@rows_left(), 0))
    invariant @has_the_question_of(old self) and if was_sound { @is_sound() }

    allowed = min(@rows_left(), rows - budget.spent_since(before))
    if @work_on_stage(allowed, edit budget) is some(outcome) { return outcome }
    if @rows_left() <= 0 { @begin_next_stage(edit budget) }
  }

  none
}
