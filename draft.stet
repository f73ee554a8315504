// A composition in the making: a depth-first walk through every way to call the variations, which
// can be paused and resumed. Unlike a Walk, it has no one length to reach.
import ./budget { Budget, OutOfBudget }
import ./calls { Call }
import ./goal { Goal }
import ./legs { Leg }
import ./moves { Move }

pub data Part { calls: List<Call>, passes: Int, length: Int }

pub type Outcome = found(Part) | impossible

// A Set keeps its order, so `rows` is both the run so far and the test for a repeat.
pub type Draft { rows: Set<List<Int>>, forks: List<Fork> }

// A point that the draft reached with this many rows and calls. It tries the moves there in turn.
data Fork { pass: Int, at: Int, row_count: Size, call_count: Int, tried: Size = 0 }

pub fn Draft.new(goal: Goal) -> Draft {
  start = Fork { pass: 0, at: 0, row_count: 1, call_count: 0 }
  Draft { rows: Set.of([goal.opening()]), forks: [start] }
}

// Goes on for about this many rows. Returns none if that doesn't settle the search.
pub fn Draft.advance(edit self, rows: Int, goal: Goal, edit budget: Budget) -> Outcome?
    fails OutOfBudget {
  start = budget.left
  while start - budget.left < rows {
    edit fork = @forks.last() else return :impossible
    if fork.tried == goal.moves[fork.at].size {
      _ = @forks.pop()
      continue
    }

    fork.tried += 1
    move = fork.latest_move(goal)
    pass = fork.pass
    call_count = fork.call_count + move.call_count()
    @back_up(fork.row_count)
    if call_count > goal.most_calls or not goal.allows(move, @last_row()) { continue }
    match @follow(move.leg, goal, edit budget) {
      :open => {
        next_pass = if move.leg.next == 0 { pass + 1 } else { pass }
        @forks.push(Fork { pass: next_pass, at: move.leg.next, row_count: @rows.size, call_count })
      }
      :dead_end => {}
      :home =>
        return :found(Part { calls: @calls_made(goal), passes: pass + 1, length: @rows.size })
    }
  }

  none
}

fn Fork.latest_move(self, goal: Goal) -> Move { goal.moves[@at][@tried - 1] }

type Progress = open | dead_end | home

fn Draft.follow(edit self, leg: Leg, goal: Goal, edit budget: Budget) -> Progress
    fails OutOfBudget {
  for change in leg.changes {
    row = budget.work_out(@last_row(), change.sources)
    if @rows.size >= goal.shortest and row == @rows.key_at(0) { return :home }
    if @rows.size >= goal.longest or not @rows.put(row) { return :dead_end }
  }

  :open
}

fn Draft.last_row(self) -> [Int] { @rows.key_at(@rows.size - 1) }

fn Draft.back_up(edit self, row_count: Size) {
  while @rows.size > row_count {
    decreases @rows.size

    @rows.swap_remove(copy @last_row())
  }
}

fn Draft.calls_made(self, goal: Goal) -> List<Call> {
  @forks.filter_map(fork => Call {
    pass: fork.pass,
    name: try fork.latest_move(goal).leg.variation,
  })
}
