// A depth-first walk through every way to call the variations, which can be paused and resumed.
import random
import ./budget { Budget, OutOfBudget, paid_by_the_row }
import ./calls { Call }
import ./endings { Endings, Stop }
import ./legs { Leg, can_give, can_give_by, is_wanted }
import ./outcome { Outcome, Part }

// A Set keeps its order, so `rows` is both the run so far and the test for a repeat. A walk without
// dice tries the plain leg first at every fork.
pub type Walk {
  legs: [List<Leg>],
  length: Int,
  rows: Set<List<Int>>,
  forks: List<Fork>,
  dice: random.Rng?,
}
  claim 0 < @rows.size <= @length
  claim every depth, fork in @forks {
    0 < fork.row_count <= @rows.size
      and every earlier in 0..depth { @forks[earlier].row_count <= fork.row_count }
  }

// A point that the walk reached with this many rows. It tries the legs there in turn, starting from
// `first` and wrapping around.
data Fork { pass: Int, at: Int, row_count: Size, first: Int, tried: Size = 0 }

pub fn Walk.new(
  legs: [List<Leg>],
  start: Size,
  opening: [Int],
  length: Int,
  take dice: random.Rng?,
) -> Walk {
  from legs
  require length > 0
  claim result.is_for(legs, opening, length)
  claim every run: List<List<Int>> {
    if is_wanted(run, opening, length) and can_give(legs, run, 0, start) {
      result.has_yet_to_try(run)
    }
  }

  var walk = Walk { legs, length, rows: Set.of([copy opening]), forks: [], dice }
  walk.add_fork(0, start)
  walk
}

pub spec fn Walk.is_for(self, legs: [List<Leg>], opening: [Int], length: Int) -> Bool {
  @legs == legs and @rows.keys().first() == opening and @length == length
}

// The run parts from the walk at some fork, by a leg that hasn't been tried there.
pub spec fn Walk.has_yet_to_try(self, run: [List<Int>]) -> Bool {
  any fork in @forks { fork.has_yet_to_try(run, @legs, @rows.keys()) }
}

spec fn Fork.has_yet_to_try(self, run: [List<Int>], legs: [List<Leg>], rows: [List<Int>]) -> Bool {
  0 <= @at < legs.size
    and @row_count <= rows.size
    and @row_count <= run.size
    and (every number in 0..@row_count { rows[number] == run[number] })
    and 0 <= @first < legs[@at].size
    and any index, leg in legs[@at] {
      turn = if index >= @first { index - @first } else { index - @first + legs[@at].size }
      turn >= @tried and can_give_by(legs, run, @row_count - 1, leg)
    }
}

// The run is one that this walk should find, and the table was made for the same search.
spec fn Walk.wants(self, run: [List<Int>], endings: Endings) -> Bool {
  @rows.keys().first() is some(opening)
    and is_wanted(run, opening, @length)
    and endings.is_for(@legs, opening, @length)
}

// Walks on for about this many rows. Returns none if that doesn't settle the search.
pub fn Walk.advance(edit self, rows: Int, endings: Endings, edit budget: Budget) -> Outcome?
    fails OutOfBudget {
  claim paid_by_the_row(old budget, budget)
  claim if fails { budget.left <= 0 }
  claim @legs == old @legs
    and @length == old @length
    and @rows.keys().first() == (old @rows).keys().first()

  claim if succeeds and result is none { old budget.left - budget.left >= rows }

  // It never passes over a run that it should find.
  claim every run: List<List<Int>> {
    if succeeds and @wants(run, endings) and (old self).has_yet_to_try(run) {
      result is some(:found(_)) or (result is none and @has_yet_to_try(run))
    }
  }

  before = budget
  while budget.spent_since(before) < rows {
    decreases (max(budget.left, 0), @forks.size)

    invariant @legs == old @legs
      and @length == old @length
      and @rows.keys().first() == (old @rows).keys().first()
    invariant every run: List<List<Int>> {
      if @wants(run, endings) and (old self).has_yet_to_try(run) { @has_yet_to_try(run) }
    }

    edit fork = @forks.last() else return :impossible
    if fork.tried == @legs[fork.at].size {
      _ = @forks.pop()
      continue
    }

    fork.tried += 1
    leg = fork.latest_leg(@legs)
    pass = fork.pass
    @back_up(fork.row_count)
    match @follow(leg, endings, edit budget) {
      :open => @add_fork(if leg.next == 0 { pass + 1 } else { pass }, leg.next)
      :dead_end => {}
      :home => return :found(Part { calls: @calls_made(), laps: pass + 1, length: @length })
    }
  }

  none
}

fn Walk.add_fork(edit self, pass: Int, at: Int) {
  claim @legs == old @legs and @length == old @length and identical(@rows, old @rows)
  claim every run: List<List<Int>> {
    if (old self).has_yet_to_try(run)
        or (@rows.keys().is_prefix_of(run) and can_give(@legs, run, @rows.size - 1, at)) {
      @has_yet_to_try(run)
    }
  }

  // Dice still favor the plain leg, since a run with fewer calls is easier to perform.
  var first = 0
  if edit @dice is some(dice) and dice.below(2) == 0 { first = dice.below(@legs[at].size) }
  @forks.push(Fork { pass, at, row_count: @rows.size, first })
}

fn Fork.latest_leg(self, legs: [List<Leg>]) -> Leg {
  legs[@at][(@first + @tried - 1) % legs[@at].size]
}

type Progress = open | dead_end | home

fn Walk.follow(edit self, leg: Leg, endings: Endings, edit budget: Budget) -> Progress
    fails OutOfBudget {
  claim paid_by_the_row(old budget, budget)
  claim if fails { budget.left <= 0 }
  claim @legs == old @legs and @length == old @length and @forks == old @forks
  claim if succeeds { budget.left < old budget.left }
  claim (old @rows).keys().is_prefix_of(@rows.keys())
  claim every run: List<List<Int>> {
    if succeeds
        and @wants(run, endings)
        and (old @rows).keys().is_prefix_of(run)
        and can_give_by(@legs, run, old @rows.size - 1, leg) {
      result == :home
        or (result == :open
          and @rows.keys().is_prefix_of(run)
          and can_give(@legs, run, @rows.size - 1, leg.next))
    }
  }

  for index, change in leg.changes {
    invariant @rows.size == old @rows.size + index
      and @rows.size <= @length
      and (old @rows).keys().is_prefix_of(@rows.keys())
    invariant every run: List<List<Int>> {
      if @wants(run, endings)
          and (old @rows).keys().is_prefix_of(run)
          and can_give_by(@legs, run, old @rows.size - 1, leg) {
        @rows.keys().is_prefix_of(run)
      }
    }

    row = budget.work_out(@last_row(), change.sources)
    if @rows.size == @length {
      return if row == @rows.key_at(0) { :home } else { :dead_end }
    }

    if not @rows.put(row) { return :dead_end }
  }

  stop = Stop { changes: @rows.size - 1, at: leg.next }
  if endings.rules_out(stop, @last_row()) { :dead_end } else { :open }
}

fn Walk.last_row(self) -> [Int] { @rows.key_at(@rows.size - 1) }

fn Walk.back_up(edit self, row_count: Size) {
  proved require 0 < row_count <= @rows.size
    and every fork in @forks { fork.row_count <= row_count }
  claim @legs == old @legs and @length == old @length and @forks == old @forks
  claim @rows.keys() == (old @rows).keys()[..row_count]

  while @rows.size > row_count {
    decreases @rows.size
    invariant @rows.size >= row_count and @rows.keys().is_prefix_of((old @rows).keys())

    @rows.swap_remove(copy @last_row())
  }
}

fn Walk.calls_made(self) -> List<Call> {
  @forks.filter_map(fork => Call { pass: fork.pass, name: try fork.latest_leg(@legs).variation })
}
