// Searches for the calls that give an accepted run of some length.
//
// A walk that goes wrong early can spend any budget on endings that never work. So the walk that
// will try everything takes turns with fresh ones, which choose at random and are soon abandoned.
// Between their turns, the table of endings that guides them both grows.
import random
import ./budget { Budget, OutOfBudget }
import ./change { Change }
import ./endings { Endings }
import ./legs { Leg, can_be_found, can_give, is_wanted, no_run_outlasts_the_orders }
import ./orders { count_orders, factorial }
import ./walk { Answer, Walk }

// A turn is long enough to reach the end of the run and then try some other endings.
const lengths_per_turn = 4

// Works out at most `rows` rows. The turns don't depend on that, so a larger budget only goes on
// from where a smaller one stopped.
pub fn find_calls(legs: [List<Leg>], start: Size, width: Size, length: Int, rows: Int) -> Answer
    fails OutOfBudget {
  // This holds whether it finds an answer or runs out.
  claim if succeeds or fails { Change.apply.calls.size <= max(rows, 0) }

  // The table is never allowed more than the thorough walk has spent, and walks pay only for rows.
  claim if fails { 2 * Change.apply.calls.size >= rows }

  // It only gives up if no choice of legs would do.
  claim if succeeds and result is :impossible { not can_be_found(legs, start, width, length) }

  claim if length > factorial(width) {
    succeeds and result is :impossible and Change.apply never called
  }

  if length < 1 { return :impossible }
  if count_orders(width) is some(count) and length > count {
    proof no_run_outlasts_the_orders(legs, start, width, length)
    return :impossible
  }

  // Which items a pattern has makes no difference to a search, so it uses numbers.
  opening = List.filled_by(width, item => item)
  prove opening == range_list(0, width)
  turn = length.checked_mul(lengths_per_turn) else Int.max_value()
  var budget = Budget(rows), seed: u64 = 0
  var thorough = Walk.new(legs, start, opening, length, none)
  var endings = Endings(legs, start, opening, length)
  loop {
    decreases max(budget.left, 0)
    invariant Change.apply.calls.size <= rows - budget.left
    invariant 2 * Change.apply.calls.size >= rows - budget.left + endings.allowance
    invariant endings.allowance >= 0
    invariant budget.left >= min(rows, 0)
    invariant thorough.is_for(legs, opening, length) and endings.is_for(legs, opening, length)
    invariant every run: List<List<Int>> {
      if is_wanted(run, opening, length) and can_give(legs, run, 0, start) {
        thorough.has_yet_to_try(run)
      }
    }

    if thorough.advance(turn, endings, edit budget) is some(answer) { return answer }
    endings.grow(turn, edit budget)

    var fresh = Walk.new(legs, start, opening, length, random.new(seed))
    if fresh.advance(turn, endings, edit budget) is some(answer) { return answer }
    seed += 1
  }
}
