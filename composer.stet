// Searches for the calls of a composition.
import ./budget { Budget, OutOfBudget }
import ./draft { Draft, Outcome }
import ./goal { Goal }

// Works out at most `rows` rows.
pub fn find_part(goal: Goal, rows: Int) -> Outcome fails OutOfBudget {
  var budget = Budget(rows), thorough = Draft.new(goal)
  loop {
    if thorough.advance(Int.max_value(), goal, edit budget) is some(outcome) { return outcome }
  }
}
