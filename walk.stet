// A depth-first walk through every way to call the variations, in search of a run of one length.
// It can be paused and resumed. trail.stet says how it differs from a Draft.
import random
import ./budget { Budget, OutOfBudget, paid_by_the_row }
import ./endings { Endings, Stop }
import ./legs { Leg, can_give, can_give_by, is_wanted }
import ./outcome { Outcome, Part }
import ./trail { Dice, Progress, Trail }

// At one fork in this many, a walk with dice may try any leg first.
const odds = 2

// It has nothing to note at a fork.
pub type Walk { trail: Trail<Leg, ()>, length: Int }
  claim @trail.rows.size <= @length

pub fn Walk.new(
  legs: [List<Leg>],
  start: Size,
  opening: [Int],
  length: Int,
  take rng: random.Rng?,
) -> Walk {
  from legs
  require length > 0
  claim result.is_for(legs, opening, length)
  claim every run: List<List<Int>> {
    if is_wanted(run, opening, length) and can_give(legs, run, 0, start) {
      result.has_yet_to_try(run)
    }
  }

  var trail = Trail<Leg, ()>.new(legs, copy opening, rng.map(own => Dice { rng: own, odds }))
  trail.add_fork(start, ())
  Walk { trail, length }
}

pub spec fn Walk.is_for(self, legs: [List<Leg>], opening: [Int], length: Int) -> Bool {
  @trail.choices == legs and @rows().first() == opening and @length == length
}

spec fn Walk.rows(self) -> [List<Int>] { @trail.rows.keys() }

pub spec fn Walk.has_yet_to_try(self, run: [List<Int>]) -> Bool {
  @trail.has_yet_to_try(
    run,
    (fork, leg) => can_give_by(@trail.choices, run, fork.row_count - 1, leg),
  )
}

// The run is one that this walk should find, and the table was made for the same search.
spec fn Walk.wants(self, run: [List<Int>], endings: Endings) -> Bool {
  @rows().first() is some(opening)
    and is_wanted(run, opening, @length)
    and endings.is_for(@trail.choices, opening, @length)
}

// Walks on for about this many rows. Returns none if that doesn't settle the search.
pub fn Walk.advance(edit self, rows: Int, endings: Endings, edit budget: Budget) -> Outcome?
    fails OutOfBudget {
  claim paid_by_the_row(old budget, budget)
  claim if fails { budget.left <= 0 }
  claim @trail.choices == old @trail.choices
    and @length == old @length
    and @rows().first() == (old self).rows().first()

  claim if succeeds and result is none { old budget.left - budget.left >= rows }

  // It never passes over a run that it should find.
  claim every run: List<List<Int>> {
    if succeeds and @wants(run, endings) and (old self).has_yet_to_try(run) {
      result is some(:found(_)) or (result is none and @has_yet_to_try(run))
    }
  }

  before = budget
  while budget.spent_since(before) < rows {
    decreases max(budget.left, 0)

    invariant @trail.choices == old @trail.choices
      and @length == old @length
      and @rows().first() == (old self).rows().first()
    invariant every run: List<List<Int>> {
      if @wants(run, endings) and (old self).has_yet_to_try(run) { @has_yet_to_try(run) }
    }

    leg = @trail.next_choice() else return :impossible
    match @follow(leg, endings, edit budget) {
      :open => @trail.add_fork(leg.next, ())
      :dead_end => {}
      :home => {
        calls = @trail.calls_made(taken => taken.variation)
        return :found(Part { calls, laps: @trail.last_fork().pass + 1, length: @length })
      }
    }
  }

  none
}

fn Walk.follow(edit self, leg: Leg, endings: Endings, edit budget: Budget) -> Progress
    fails OutOfBudget {
  claim paid_by_the_row(old budget, budget)
  claim if fails { budget.left <= 0 }
  claim @trail.choices == old @trail.choices
    and @length == old @length
    and @trail.forks == old @trail.forks
  claim if succeeds { budget.left < old budget.left }
  claim (old self).rows().is_prefix_of(@rows())
  claim every run: List<List<Int>> {
    if succeeds
        and @wants(run, endings)
        and (old self).rows().is_prefix_of(run)
        and can_give_by(@trail.choices, run, old @trail.rows.size - 1, leg) {
      result == :home
        or (result == :open
          and @rows().is_prefix_of(run)
          and can_give(@trail.choices, run, @trail.rows.size - 1, leg.next))
    }
  }

  for index, change in leg.changes {
    invariant @trail.rows.size == old @trail.rows.size + index
      and @trail.rows.size <= @length
      and (old self).rows().is_prefix_of(@rows())
    invariant every run: List<List<Int>> {
      if @wants(run, endings)
          and (old self).rows().is_prefix_of(run)
          and can_give_by(@trail.choices, run, old @trail.rows.size - 1, leg) {
        @rows().is_prefix_of(run)
      }
    }

    row = budget.work_out(@trail.last_row(), change.sources)
    if @trail.rows.size == @length {
      return if row == @trail.rows.key_at(0) { :home } else { :dead_end }
    }

    if not @trail.add_row(row) { return :dead_end }
  }

  stop = Stop { changes: @trail.rows.size - 1, at: leg.next }
  if endings.rules_out(stop, @trail.last_row()) { :dead_end } else { :open }
}
