// A depth-first walk through every way to call the variations, which can be paused and resumed.
import random
import ./budget { Budget, OutOfBudget, paid_for_each_row }
import ./calls { Call }
import ./endings { Endings, Stop }
import ./legs { Leg }

pub type Answer = found(List<Call>) | impossible

// A Set keeps its order, so `rows` is both the run so far and the test for a repeat. A walk without
// dice tries the plain leg first at every fork.
pub type Walk {
  legs: [List<Leg>],
  length: Int,
  rows: Set<List<Int>>,
  forks: List<Fork>,
  dice: random.Rng?,
}

// A point that the walk reached with this many rows. It tries the legs there in turn, starting from
// `first` and wrapping around.
data Fork { pass: Int, at: Int, row_count: Size, first: Int, tried: Size = 0 }

pub fn Walk.new(legs: [List<Leg>], opening: [Int], length: Int, take dice: random.Rng?) -> Walk {
  var walk = Walk { legs, length, rows: Set.of([copy opening]), forks: [], dice }
  walk.add_fork(0, 0)
  walk
}

// Walks on for about this many rows. Returns none if that doesn't settle the search.
pub fn Walk.advance(edit self, rows: Int, endings: Endings, edit budget: Budget) -> Answer?
    fails OutOfBudget {
  claim paid_for_each_row(old budget, budget)

  start = budget.left
  while start - budget.left < rows {
    edit fork = @forks.last() else return :impossible
    if fork.tried == @legs[fork.at].size {
      _ = @forks.pop()
      continue
    }

    fork.tried += 1
    leg = fork.latest_leg(@legs)
    next_pass = if leg.next == 0 { fork.pass + 1 } else { fork.pass }
    @back_up(fork.row_count)
    match @follow(leg, endings, edit budget) {
      :open => @add_fork(next_pass, leg.next)
      :dead_end => {}
      :home => return :found(@calls_made())
    }
  }

  none
}

fn Walk.add_fork(edit self, pass: Int, at: Int) {
  // Dice still favor the plain leg, since a run with fewer calls is easier to perform.
  var first = 0
  if edit @dice is some(dice) and dice.below(2) == 0 { first = dice.below(@legs[at].size) }
  @forks.push(Fork { pass, at, row_count: @rows.size, first })
}

fn Fork.latest_leg(self, legs: [List<Leg>]) -> Leg {
  legs[@at][(@first + @tried - 1) % legs[@at].size]
}

type Progress = open | dead_end | home

fn Walk.follow(edit self, leg: Leg, endings: Endings, edit budget: Budget) -> Progress
    fails OutOfBudget {
  claim paid_for_each_row(old budget, budget)

  for change in leg.changes {
    budget.spend(1)
    row = change.apply(@last_row())
    if @rows.size == @length {
      return if row == @rows.key_at(0) { :home } else { :dead_end }
    }

    if not @rows.put(row) { return :dead_end }
  }

  stop = Stop { changes: @rows.size - 1, at: leg.next }
  if endings.rules_out(stop, @last_row()) { :dead_end } else { :open }
}

fn Walk.last_row(self) -> [Int] { @rows.key_at(@rows.size - 1) }

fn Walk.back_up(edit self, row_count: Size) {
  while @rows.size > row_count { @rows.swap_remove(copy @last_row()) }
}

fn Walk.calls_made(self) -> List<Call> {
  @forks.filter_map(fork => Call { pass: fork.pass, name: try fork.latest_leg(@legs).variation })
}
