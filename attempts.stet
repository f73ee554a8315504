// Shares a question's one budget among several attempts at it.
//
// A second variation can bury a run that the first alone would soon give. So besides the full
// attempt, there may be some with fewer variations. Each tries just what it would if it were the
// only one, so its share of the budget says how much more its answer can cost.
import ./budget { Budget, OutOfBudget, rearranged }
import ./composer { Composer }
import ./draft { Outcome }
import ./goal { Goal }

// The full attempt gets this many rows for each one that another gets. With two others, that's two
// thirds of the budget, and a sixth for each of them.
const full_share = 4

// An attempt goes on until it has added this fraction to what it has spent. That keeps the shares
// even on a small budget, and seldom swaps one attempt's tables for another's on a large one.
const slice_divisor = 16

type Attempt { composer: Composer, spent: Int = 0 }

// Works out at most `rows` rows. The order of the work doesn't depend on that, so a larger budget
// only goes on from where a smaller one stopped. The `lesser` goals have some of the goal's moves.
pub fn find_part(goal: Goal, lesser: [Goal], rows: Int) -> Outcome fails OutOfBudget {
  claim if succeeds { rearranged.calls.size <= max(rows, 0) }
  claim if fails { rearranged.calls.size == max(rows, 0) }

  // It only gives up if no choice of moves would do.
  claim if succeeds and result is :impossible { not goal.can_be_met() }

  var budget = Budget(rows), full = Attempt(goal), others = lesser.map(other => Attempt(other))
  loop {
    decreases (max(budget.left, 0), others.size)
    invariant rearranged.calls.size == rows - budget.left and budget.left >= min(rows, 0)
    invariant full.composer.goal == goal and full.composer.has_missed_nothing()

    if others.find_where(other => other.spent < full.spent / full_share) is some(index) {
      match others[index].go_on(edit budget) {
        some(:found(part)) => return :found(part)
        // The other variations might still give a run.
        some(:impossible) => _ = others.remove(index)
        none => {}
      }
    } else if full.go_on(edit budget) is some(outcome) {
      return outcome
    }
  }
}

fn Attempt.new(goal: Goal) -> Attempt { Attempt { composer: Composer(goal) } }

// Works out at least a run's worth of rows. Returns none if that doesn't settle the attempt.
fn Attempt.go_on(edit self, edit budget: Budget) -> Outcome? fails OutOfBudget {
  rows = max(@composer.goal.shortest * @composer.goal.parts, @spent / slice_divisor)
  before = budget.left
  outcome = @composer.advance(rows, edit budget)
  @spent += before - budget.left
  outcome
}
