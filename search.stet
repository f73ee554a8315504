// Searches for the calls that give an accepted run of some length. Its walks and its table of
// endings take turns, as turns.stet describes.
import random
import ./budget { Budget, OutOfBudget }
import ./change { rows_worked_out }
import ./endings { Endings }
import ./legs { Leg, can_be_found, can_give, is_wanted, no_run_outlasts_the_orders }
import ./orders { count_orders, factorial }
import ./outcome { Outcome }
import ./turns { Stage, TakesTurns, stage_rows }
import ./walk { Walk }

// Works out at most `rows` rows. The turns don't depend on that, so a larger budget only goes on
// from where a smaller one stopped.
//
// Only here does the table pay ahead. `compose` promises to spend its budget on rows alone, so it
// takes the same turns by `advance`.
pub fn find_calls(legs: [List<Leg>], start: Size, width: Size, length: Int, rows: Int) -> Outcome
    fails OutOfBudget {
  // This holds whether it finds an answer or runs out.
  claim if succeeds or fails { rows_worked_out() <= max(rows, 0) }

  // The table is never allowed more than the thorough walk has spent, and walks pay only for rows.
  claim if fails { 2 * rows_worked_out() >= rows }

  // It only gives up if no choice of legs would do.
  claim if succeeds and result is :impossible { not can_be_found(legs, start, width, length) }

  claim if length > factorial(width) {
    succeeds and result is :impossible and rows_worked_out() == 0
  }

  if length < 1 { return :impossible }
  if count_orders(width) is some(count) and length > count {
    proof no_run_outlasts_the_orders(legs, start, width, length)
    return :impossible
  }

  question = Question { legs, start, width, length }
  var budget = Budget(rows), search = Search(question)
  loop {
    decreases (max(budget.left, 0), search.stages_to_thorough())
    invariant search.question == question and search.is_sound()
    invariant search.left == stage_rows(length)
    invariant rows_worked_out() <= rows - budget.left and budget.left >= min(rows, 0)
    invariant 2 * rows_worked_out() >= rows - budget.left + search.owed_to_table()

    if search.stage is :table {
      search.endings.grow_paying_ahead(search.left, edit budget)
    } else if search.work_on_stage(search.left, edit budget) is some(answer) {
      return answer
    }

    search.begin_next_stage(edit budget)
  }
}

// Which items a pattern has makes no difference to a search, so it uses the numbers below `width`.
pub data Question { legs: [List<Leg>], start: Size, width: Size, length: Int }

fn Question.opening(self) -> List<Int> {
  claim result == range_list(0, @width)

  List.filled_by(@width, item => item)
}

fn Question.new_walk(self, take dice: random.Rng?) -> Walk {
  Walk.new(@legs, @start, @opening(), @length, dice)
}

pub spec fn Question.has_an_answer(self) -> Bool { can_be_found(@legs, @start, @width, @length) }

// The walk was made for this question, and hasn't passed over any run that would answer it.
spec fn Question.is_covered_by(self, walk: Walk) -> Bool {
  opening = range_list(0, @width)
  walk.is_for(@legs, opening, @length) and every run: List<List<Int>> {
    if is_wanted(run, opening, @length) and can_give(@legs, run, 0, @start) {
      walk.has_yet_to_try(run)
    }
  }
}

// The search can be paused at any leg. Its stage has `left` rows to go.
pub type Search {
  pub readonly question: Question,
  thorough: Walk,
  endings: Endings,
  seed: u64 = 0,
  stage: Stage<Walk> = :thorough,
  left: Int,
}

pub fn Search.new(take question: Question) -> Search {
  require question.length > 0
  claim result.question == question
  claim result.is_sound()
    and result.owed_to_table() == 0
    and result.left == stage_rows(question.length)

  thorough = question.new_walk(none)
  endings = Endings(question.legs, question.start, question.opening(), question.length)
  Search { question, thorough, endings, left: stage_rows(question.length) }
}

// Between stages, what the table may still spend for the thorough walk's rows.
spec fn Search.owed_to_table(self) -> Int {
  @endings.allowance + if @stage is :table { @left } else { 0 }
}

pub Search is TakesTurns {
  fn rows_left(self) -> Int { @left }

  fn work_on_stage(edit self, rows: Int, edit budget: Budget) -> Outcome? fails OutOfBudget {
    if @stage is :table {
      // The table saves up what it doesn't spend.
      @endings.grow(rows, edit budget)
      @left -= rows
      return none
    }

    before = budget
    edit walk = if edit @stage is :fresh(fresh) { fresh } else { @thorough }
    answer = walk.advance(rows, @endings, edit budget)
    @left -= budget.spent_since(before)
    answer
  }

  fn begin_next_stage(edit self, edit _budget: Budget) {
    match @stage {
      :thorough => @stage = :table
      :table => @stage = :fresh(@question.new_walk(random.new(@seed)))
      :fresh(_) => {
        @seed += 1
        @stage = :thorough
      }
    }

    @left = stage_rows(@question.length)
  }

  spec fn stages_to_thorough(self) -> Int { @stage.stages_to_thorough() }
  spec fn has_the_question_of(self, other: Search) -> Bool { @question == other.question }
  spec fn has_an_answer(self) -> Bool { @question.has_an_answer() }

  spec fn is_sound(self) -> Bool {
    @endings.allowance >= 0
      and @endings.is_for(@question.legs, range_list(0, @question.width), @question.length)
      and @question.is_covered_by(@thorough)
      and if @stage is :fresh(walk) { @question.is_covered_by(walk) }
  }
}
