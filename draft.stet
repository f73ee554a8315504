// The first part of a composition in the making: a depth-first walk through every way to call the
// variations, which can be paused and resumed. trail.stet says how it differs from a Walk.
import random
import ./budget { Budget, OutOfBudget, paid_by_the_row }
import ./goal { Goal, repeats_later }
import ./guide { Guide }
import ./moves { Move }
import ./outcome { Outcome, Part }
import ./trail { Dice, Progress, Trail }

pub type Draft { trail: Trail<Move, Tally> }

// How many calls have been made, and the items that they've affected.
data Tally { calls: Int, affected: List<Int> }

pub fn Draft.new(goal: Goal, moves: [List<Move>], take rng: random.Rng?) -> Draft {
  from moves
  claim result.moves() == moves
  claim every part: List<List<Int>> {
    if goal.wants(part) and goal.can_give(moves, part, 0, goal.start, 0) {
      result.has_yet_to_try(part, goal)
    }
  }

  var trail = Trail<Move, Tally>.new(moves, goal.opening(), rng.map(with_its_own_odds))
  trail.add_fork(goal.start, Tally { calls: 0, affected: [] })
  Draft { trail }
}

// Some compositions need many calls and some may have only a few, so each draft has its own odds.
fn with_its_own_odds(rng: random.Rng) -> Dice {
  var own = rng
  odds = 2 << own.below(5)
  Dice { rng: own, odds }
}

pub spec fn Draft.moves(self) -> [List<Move>] { @trail.choices }

spec fn Draft.rows(self) -> [List<Int>] { @trail.rows.keys() }

pub spec fn Draft.has_yet_to_try(self, part: [List<Int>], goal: Goal) -> Bool {
  @trail.has_yet_to_try(part, (fork, move) => {
    part.size > 0
      and goal.may_affect_all(part[part.size - 1], fork.note.affected)
      and goal.can_give_by(@moves(), part, fork.row_count - 1, fork.note.calls, move)
  })
}

// The part begins with the draft's rows, and its calls may affect all that the draft's have.
spec fn Draft.leads_into(self, part: [List<Int>], tally: Tally, goal: Goal) -> Bool {
  goal.wants(part)
    and @rows().is_prefix_of(part)
    and goal.may_affect_all(part[part.size - 1], tally.affected)
}

// Goes on for about this many rows. Returns none if that doesn't settle the search.
pub fn Draft.advance(
  edit self,
  rows: Int,
  goal: Goal,
  guide: read Guide?,
  edit budget: Budget,
) -> Outcome? fails OutOfBudget {
  claim paid_by_the_row(old budget, budget)
  claim if fails { budget.left <= 0 }
  claim if succeeds and result is none { old budget.left - budget.left >= rows }

  // Without a guide, it never passes over a part that it should find.
  claim every part: List<List<Int>> {
    if succeeds and guide is none and goal.wants(part) and (old self).has_yet_to_try(part, goal) {
      result is some(:found(_)) or (result is none and @has_yet_to_try(part, goal))
    }
  }

  before = budget
  while budget.spent_since(before) < rows {
    decreases (max(budget.left, 0), @trail.forks.size, @trail.untried())
    invariant every part: List<List<Int>> {
      if guide is none and goal.wants(part) and (old self).has_yet_to_try(part, goal) {
        @has_yet_to_try(part, goal)
      }
    }

    move = @trail.next_choice() else return :impossible
    var tally = copy @trail.last_fork().note
    if not tally.add(move, @trail.last_row(), goal) { continue }
    match @follow(move, tally, goal, guide, edit budget) {
      :open => {
        at = move.leg.next
        if guide is some(table) and @is_off_course(at, tally, goal, table) { continue }
        @trail.add_fork(at, tally)
      }
      :dead_end => {}
      :home => {
        calls = @trail.calls_made(taken => taken.leg.variation)
        return :found(Part {
          calls,
          laps: goal.laps_to(@trail.last_fork().pass),
          length: @trail.rows.size,
        })
      }
    }
  }

  none
}

fn Draft.is_off_course(self, at: Int, tally: Tally, goal: Goal, guide: Guide) -> Bool {
  not guide.spares(tally.affected)
    or guide.rules_out(
      at,
      @trail.last_row(),
      goal.longest - (@trail.rows.size - 1),
      goal.most_calls - tally.calls,
    )
}

// Counts a move from this row. Returns false if the goal doesn't allow it.
fn Tally.add(edit self, move: Move, row: [Int], goal: Goal) -> Bool {
  claim if result { @calls == old @calls + move.call_count() }
  claim every part: List<List<Int>> {
    every number, known in part {
      if known == row
          and old @calls + move.call_count() <= goal.most_calls
          and goal.allows(part, number, move)
          and goal.may_affect_all(part[part.size - 1], old @affected) {
        result and goal.may_affect_all(part[part.size - 1], @affected)
      }
    }
  }

  @calls += move.call_count()
  if @calls > goal.most_calls { return false }
  if move.affected.is_empty() { return true }

  // A call may affect most of the items, so searching the list for each would be far too slow.
  var is_listed = List.filled(row.size, false)
  for item in @affected { is_listed[item] = true }
  for position in move.affected {
    item = row[position]
    if goal.is_unaffected[item] { return false }
    if not is_listed[item] { @affected.push(item) }
  }

  true
}

fn Draft.follow(
  edit self,
  move: Move,
  tally: Tally,
  goal: Goal,
  guide: read Guide?,
  edit budget: Budget,
) -> Progress fails OutOfBudget {
  spec calls_before = tally.calls - if move.leg.variation is none { 0 } else { 1 }

  claim paid_by_the_row(old budget, budget)
  claim if fails { budget.left <= 0 } else { budget.left < old budget.left }
  claim @trail.forks == old @trail.forks and (old self).rows().is_prefix_of(@rows())
  claim every part: List<List<Int>> {
    if succeeds
        and guide is none
        and (old self).leads_into(part, tally, goal)
        and goal.can_give_by(@moves(), part, old @trail.rows.size - 1, calls_before, move) {
      result == :home
        or (result == :open
          and @leads_into(part, tally, goal)
          and goal.can_give(@moves(), part, @trail.rows.size - 1, move.leg.next, tally.calls))
    }
  }

  leg = move.leg
  for index, change in leg.changes {
    invariant @trail.rows.size == old @trail.rows.size + index
      and (old self).rows().is_prefix_of(@rows())
    invariant every part: List<List<Int>> {
      if (old self).leads_into(part, tally, goal)
          and goal.can_give_by(@moves(), part, old @trail.rows.size - 1, calls_before, move) {
        @rows().is_prefix_of(part) and @trail.rows.size < part.size
      }
    }

    row = budget.work_out(@trail.last_row(), change.sources)
    if @trail.rows.size >= goal.shortest and goal.may_end_with(leg, index) {
      if goal.is_met_by(@trail.rows, row, tally.affected, edit budget) { return :home }
    }

    if @trail.rows.size >= goal.longest or not @trail.add_row(row) { return :dead_end }
    if guide is some(table)
        and repeats_later(@trail.last_row(), @trail.rows, table.later_heads, edit budget) {
      return :dead_end
    }
  }

  :open
}

// Looks among this draft's rows at the pattern's start for one that suggests the heads of the later
// parts. Works out about this many rows at most.
pub fn Draft.suggest_heads(
  self,
  rows: Int,
  goal: Goal,
  edit dice: random.Rng,
  edit budget: Budget,
) -> List<List<Int>>? fails OutOfBudget {
  claim paid_by_the_row(old budget, budget)
  claim if fails { budget.left <= 0 }

  before = budget
  for _ in 0..@trail.forks.size {
    fork = @trail.forks[dice.below(@trail.forks.size)]
    if fork.at != goal.start { continue }
    most = rows - budget.spent_since(before)
    if goal.heads_from(
      @trail.rows.key_at(fork.row_count - 1),
      fork.note.affected,
      most,
      edit budget,
    ) is some(heads) {
      return heads
    }
  }

  none
}
