// Searches for the calls that give an accepted run of some length. Which items a pattern has makes
// no difference to that, so the rows here hold the numbers 0, 1, 2 and so on.
import ./calls { Call }
import ./legs { Leg }

pub type Outcome = found(List<Call>) | impossible | out_of_budget

// Tries every way to call the variations, depth first, and works out at most `budget` rows.
pub fn find_calls(legs: [List<Leg>], width: Size, length: Int, budget: Int) -> Outcome {
  if length < 1 { return :impossible }

  var walk = Walk { length, budget, rows: Set.of([List.filled_by(width, item => item)]) }
  var forks = List.filled(1, Fork { pass: 0, at: 0, row_count: 1 })
  while edit forks.last() is some(fork) {
    if fork.tried == legs[fork.at].size {
      _ = forks.pop()
      continue
    }

    leg = legs[fork.at][fork.tried]
    fork.tried += 1
    pass = if leg.next == 0 { fork.pass + 1 } else { fork.pass }
    walk.back_up(fork.row_count)
    match walk.follow(leg) {
      :open => forks.push(Fork { pass, at: leg.next, row_count: walk.rows.size })
      :dead_end => {}
      :home => return :found(calls_made(legs, forks))
      :out_of_budget => return :out_of_budget
    }
  }

  :impossible
}

// A point that the walk has reached with this many rows, and how many of its legs it has tried.
data Fork { pass: Int, at: Int, row_count: Size, tried: Size = 0 }

fn calls_made(legs: [List<Leg>], forks: [Fork]) -> List<Call> {
  forks.filter_map(fork => Call {
    pass: fork.pass,
    name: try legs[fork.at][fork.tried - 1].variation,
  })
}

// The run so far. A Set keeps its order, so `rows` is both the run and the test for a repeat.
type Walk { length: Int, budget: Int, rows: Set<List<Int>> }

type Progress = open | dead_end | home | out_of_budget

fn Walk.follow(edit self, leg: Leg) -> Progress {
  for change in leg.changes {
    if @budget <= 0 { return :out_of_budget }
    @budget -= 1
    row = change.apply(@rows.key_at(@rows.size - 1))
    if @rows.size == @length {
      return if row == @rows.key_at(0) { :home } else { :dead_end }
    }

    if not @rows.put(row) { return :dead_end }
  }

  :open
}

fn Walk.back_up(edit self, row_count: Size) {
  while @rows.size > row_count { @rows.swap_remove(@rows.key_at(@rows.size - 1)) }
}
