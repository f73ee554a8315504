// Shares a question's one budget among several attempts at it.
//
// A second variation can bury a run that the first alone would soon give. So besides the full
// attempt, there may be lone ones, which have just one variation. Each tries just what it would if
// it were the only one, so its share of the budget says how much more its answer can cost.
//
// A composer can't rule out as much as the search for one length, nor aim as well. So where that
// search can answer the question, it gets half of each attempt's share.
import ./budget { Budget, OutOfBudget, paid_by_the_row }
import ./change { rows_worked_out }
import ./composer { Composer }
import ./goal { Goal }
import ./moves { Repertoire }
import ./outcome { Outcome }
import ./search { Search }
import ./turns { TakesTurns }

// The full attempt gets this many rows for each one that a lone one gets. With two of those, that's
// two thirds of the budget, and a sixth for each of them.
const full_share = 4

// An attempt goes on until it has added this fraction to what it has spent. That keeps the shares
// even on a small budget, and seldom swaps one attempt's tables for another's on a large one.
const slice_divisor = 16

// Of the rows that it has `spent`, its search has had `searched`.
type Attempt {
  repertoire: read Repertoire,
  composer: Composer,
  search: Search?,
  spent: Int = 0,
  searched: Int = 0,
}

// Works out at most `rows` rows. The order of the work doesn't depend on that, so a larger budget
// only goes on from where a smaller one stopped.
pub fn find_part(goal: Goal, full: Repertoire, lone: [Repertoire], rows: Int) -> Outcome
    fails OutOfBudget {
  claim if succeeds { rows_worked_out() <= max(rows, 0) }
  claim if fails { rows_worked_out() == max(rows, 0) }

  // It only gives up if no choice of moves would do.
  claim if succeeds and result is :impossible { goal.is_ruled_out(full) }

  var budget = Budget(rows), full_attempt = Attempt(goal, full)
  var lone_attempts = lone.map(repertoire => Attempt(goal, repertoire))
  loop {
    decreases (max(budget.left, 0), lone_attempts.size)
    invariant rows_worked_out() == rows - budget.left and budget.left >= min(rows, 0)

    // This is why the full attempt's `:impossible` can be believed.
    invariant full_attempt.is_for(goal, full)

    lone_share = full_attempt.spent / full_share
    if lone_attempts.find_where(attempt => attempt.spent < lone_share) is some(index) {
      match lone_attempts[index].go_on(edit budget) {
        some(:found(part)) => return :found(part)
        // The other variation might still give a run.
        some(:impossible) => _ = lone_attempts.remove(index)
        none => {}
      }
    } else if full_attempt.go_on(edit budget) is some(outcome) {
      return outcome
    }
  }
}

fn Attempt.new(goal: Goal, repertoire: Repertoire) -> Attempt {
  claim result.is_for(goal, repertoire)

  Attempt {
    repertoire,
    composer: Composer(goal, repertoire.moves),
    search: goal.plain_question(repertoire.legs).map(question => Search(question)),
  }
}

// The attempt was made for this goal, and hasn't passed over any part that would meet it.
spec fn Attempt.is_for(self, goal: Goal, repertoire: Repertoire) -> Bool {
  @repertoire == repertoire
    and @composer.goal == goal
    and @composer.moves == repertoire.moves
    and @composer.is_sound()
    and if @search is some(search) {
      search.question == goal.plain_question(repertoire.legs) and search.is_sound()
    }
}

// Works out at least a run's worth of rows. Returns none if that doesn't settle the attempt.
fn Attempt.go_on(edit self, edit budget: Budget) -> Outcome? fails OutOfBudget {
  claim paid_by_the_row(old budget, budget)
  claim if fails { budget.left <= 0 }
  claim if succeeds and result is none { budget.left < old budget.left }
  claim if succeeds and (old self).is_for(old @composer.goal, old @repertoire) {
    match result {
      none => @is_for(old @composer.goal, old @repertoire)
      some(:impossible) => (old @composer.goal).is_ruled_out(old @repertoire)
      some(:found(_)) => true
    }
  }

  rows = max(@composer.goal.shortest * @composer.goal.parts, @spent / slice_divisor)
  before = budget
  if edit @search is some(search) and @searched < @spent / 2 {
    if search.advance(rows, edit budget) is some(outcome) { return outcome }
    @searched += budget.spent_since(before)
  } else if @composer.advance(rows, edit budget) is some(outcome) {
    return outcome
  }

  @spent += budget.spent_since(before)
  none
}
