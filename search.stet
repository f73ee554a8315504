// Searches for the calls that give an accepted run of some length.
//
// A walk that goes wrong early can spend any budget on endings that never work. So the walk that
// will try everything takes turns with fresh ones, which choose at random and are soon abandoned.
// Between their turns, the table of endings that guides them both grows.
import random
import ./budget { Budget, OutOfBudget, paid_by_the_row }
import ./change { rows_worked_out }
import ./endings { Endings }
import ./legs { Leg, can_be_found, can_give, is_wanted, no_run_outlasts_the_orders }
import ./orders { count_orders, factorial }
import ./outcome { Outcome }
import ./walk { Walk }

// A stage is long enough to reach the end of the run and then try some other endings.
const lengths_per_stage = 4

// Works out at most `rows` rows. The turns don't depend on that, so a larger budget only goes on
// from where a smaller one stopped.
//
// Only here does the table pay ahead. `compose` promises to spend its budget on rows alone, so it
// takes the same turns by `Search.advance`.
pub fn find_calls(legs: [List<Leg>], start: Size, width: Size, length: Int, rows: Int) -> Outcome
    fails OutOfBudget {
  // This holds whether it finds an answer or runs out.
  claim if succeeds or fails { rows_worked_out() <= max(rows, 0) }

  // The table is never allowed more than the thorough walk has spent, and walks pay only for rows.
  claim if fails { 2 * rows_worked_out() >= rows }

  // It only gives up if no choice of legs would do.
  claim if succeeds and result is :impossible { not can_be_found(legs, start, width, length) }

  claim if length > factorial(width) {
    succeeds and result is :impossible and rows_worked_out() == 0
  }

  if length < 1 { return :impossible }
  if count_orders(width) is some(count) and length > count {
    proof no_run_outlasts_the_orders(legs, start, width, length)
    return :impossible
  }

  question = Question { legs, start, width, length }
  var budget = Budget(rows), search = Search(question)
  loop {
    decreases (max(budget.left, 0), if search.stage is :table { 1 } else { 0 })
    invariant search.question == question and search.is_sound()
    invariant search.left == search.stage_rows > 0
    invariant rows_worked_out() <= rows - budget.left and budget.left >= min(rows, 0)
    invariant 2 * rows_worked_out() >= rows - budget.left + search.owed_to_table()

    if search.stage is :table {
      search.endings.grow_paying_ahead(search.left, edit budget)
    } else if search.work_on_stage(search.left, edit budget) is some(answer) {
      return answer
    }

    search.begin_next_stage()
  }
}

// Which items a pattern has makes no difference to a search, so it uses the numbers below `width`.
pub data Question { legs: [List<Leg>], start: Size, width: Size, length: Int }

fn Question.opening(self) -> List<Int> {
  claim result == range_list(0, @width)

  List.filled_by(@width, item => item)
}

fn Question.new_walk(self, take dice: random.Rng?) -> Walk {
  Walk.new(@legs, @start, @opening(), @length, dice)
}

pub spec fn Question.has_an_answer(self) -> Bool { can_be_found(@legs, @start, @width, @length) }

// The walk was made for this question, and hasn't passed over any run that would answer it.
spec fn Question.is_covered_by(self, walk: Walk) -> Bool {
  opening = range_list(0, @width)
  walk.is_for(@legs, opening, @length) and every run: List<List<Int>> {
    if is_wanted(run, opening, @length) and can_give(@legs, run, 0, @start) {
      walk.has_yet_to_try(run)
    }
  }
}

// A turn has three stages: the thorough walk goes on, the table grows, and a fresh walk is tried.
type Stage = thorough | table | fresh(Walk)

// The search can be paused at any leg. Its stage has `left` of its `stage_rows` to go.
pub type Search {
  pub readonly question: Question,
  thorough: Walk,
  endings: Endings,
  seed: u64 = 0,
  stage: Stage = :thorough,
  stage_rows: Int,
  left: Int,
}

pub fn Search.new(take question: Question) -> Search {
  require question.length > 0
  claim result.question == question
  claim result.is_sound() and result.owed_to_table() == 0 and result.left == result.stage_rows > 0

  thorough = question.new_walk(none)
  endings = Endings(question.legs, question.start, question.opening(), question.length)
  stage_rows = question.length.saturating_mul(lengths_per_stage)
  Search { question, thorough, endings, stage_rows, left: stage_rows }
}

// This is why a walk's `:impossible` can be believed.
pub spec fn Search.is_sound(self) -> Bool {
  0 <= @left <= @stage_rows
    and @endings.allowance >= 0
    and @endings.is_for(@question.legs, range_list(0, @question.width), @question.length)
    and @question.is_covered_by(@thorough)
    and if @stage is :fresh(walk) { @question.is_covered_by(walk) }
}

// Between stages, what the table may still spend for the thorough walk's rows.
spec fn Search.owed_to_table(self) -> Int {
  @endings.allowance + if @stage is :table { @left } else { 0 }
}

// Goes on for about this many rows. Returns none if that doesn't settle the search. Where it pauses
// makes no difference to what it tries.
pub fn Search.advance(edit self, rows: Int, edit budget: Budget) -> Outcome? fails OutOfBudget {
  spec was_sound = (old self).is_sound()

  require rows > 0
  claim paid_by_the_row(old budget, budget) and @question == old @question
  claim if fails { budget.left <= 0 }
  claim if succeeds and result is none { old budget.left - budget.left >= rows }
  claim if was_sound and succeeds and result is none { @is_sound() }
  claim if was_sound and succeeds and result is some(:impossible) { not @question.has_an_answer() }

  before = budget
  while budget.spent_since(before) < rows {
    decreases (max(budget.left, 0), if @stage is :thorough { 1 } else { 0 }, max(@left, 0))
    invariant if was_sound { @is_sound() }

    if @left == 0 { @begin_next_stage() }
    allowed = min(@left, rows - budget.spent_since(before))
    if @work_on_stage(allowed, edit budget) is some(answer) { return answer }
  }

  none
}

fn Search.work_on_stage(edit self, rows: Int, edit budget: Budget) -> Outcome? fails OutOfBudget {
  require rows > 0

  if @stage is :table {
    // The table saves up what it doesn't spend.
    @endings.grow(rows, edit budget)
    @left -= rows
    return none
  }

  before = budget
  edit walk = if edit @stage is :fresh(fresh) { fresh } else { @thorough }
  answer = walk.advance(rows, @endings, edit budget)
  @left = max(@left - budget.spent_since(before), 0)
  answer
}

fn Search.begin_next_stage(edit self) {
  match @stage {
    :thorough => @stage = :table
    :table => @stage = :fresh(@question.new_walk(random.new(@seed)))
    :fresh(_) => {
      @seed += 1
      @stage = :thorough
    }
  }

  @left = @stage_rows
}
