// The first part of a composition in the making: a depth-first walk through every way to call the
// variations, which can be paused and resumed. Unlike a Walk, it has no one length to reach.
import random
import ./budget { Budget, OutOfBudget, paid_by_the_row }
import ./calls { Call }
import ./goal { Goal, repeats_later }
import ./guide { Guide }
import ./moves { Move }
import ./outcome { Outcome, Part }

// A Set keeps its order, so `rows` is both the part so far and the test for a repeat. A draft
// without dice tries the plain move first at every fork.
pub type Draft {
  pub readonly moves: [List<Move>],
  rows: Set<List<Int>>,
  forks: List<Fork>,
  dice: Dice?,
}
  claim @rows.size > 0
  claim every depth, fork in @forks {
    0 < fork.row_count <= @rows.size
      and every earlier in 0..depth { @forks[earlier].row_count <= fork.row_count }
  }

// At one fork in `odds`, any move may be tried first.
type Dice { rng: random.Rng, odds: Int }

// A point that the draft reached with this many rows. It tries the moves there in turn, starting
// from `first` and wrapping around.
data Fork { pass: Int, at: Int, row_count: Size, tally: Tally, first: Int, tried: Size = 0 }

// How many calls have been made, and the items that they've affected.
data Tally { calls: Int, affected: List<Int> }

pub fn Draft.new(goal: Goal, moves: [List<Move>], take rng: random.Rng?) -> Draft {
  from moves
  claim result.moves == moves
  claim every part: List<List<Int>> {
    if goal.wants(part) and goal.can_give(moves, part, 0, goal.start, 0) {
      result.has_yet_to_try(part, goal)
    }
  }

  var draft = Draft { moves, rows: Set.of([goal.opening()]), forks: [], dice: rng.map(Dice.new) }
  draft.add_fork(0, goal.start, Tally { calls: 0, affected: [] }, goal)
  draft
}

// Some compositions need many calls and some may have only a few, so each draft has its own odds.
fn Dice.new(rng: random.Rng) -> Dice {
  var own = rng
  odds = 2 << own.below(5)
  Dice { rng: own, odds }
}

// The part leaves the draft at some fork, by a move that hasn't been tried there.
pub spec fn Draft.has_yet_to_try(self, part: [List<Int>], goal: Goal) -> Bool {
  any fork in @forks { fork.has_yet_to_try(part, goal, @moves, @rows.keys()) }
}

spec fn Fork.has_yet_to_try(
  self,
  part: [List<Int>],
  goal: Goal,
  moves: [List<Move>],
  rows: [List<Int>],
) -> Bool {
  0 <= @at < moves.size
    and 0 < @row_count <= rows.size
    and @row_count <= part.size
    and (every number in 0..@row_count { rows[number] == part[number] })
    and goal.may_affect_all(part[part.size - 1], @tally.affected)
    and 0 <= @first < moves[@at].size
    and any index, move in moves[@at] {
      turn = if index >= @first { index - @first } else { index - @first + moves[@at].size }
      turn >= @tried and goal.can_give_by(moves, part, @row_count - 1, @tally.calls, move)
    }
}

// The part begins with the draft's rows, and its calls may affect all that the draft's have.
spec fn Draft.leads_into(self, part: [List<Int>], tally: Tally, goal: Goal) -> Bool {
  goal.wants(part)
    and @rows.keys().is_prefix_of(part)
    and goal.may_affect_all(part[part.size - 1], tally.affected)
}

// Goes on for about this many rows. Returns none if that doesn't settle the search.
pub fn Draft.advance(
  edit self,
  rows: Int,
  goal: Goal,
  guide: read Guide?,
  edit budget: Budget,
) -> Outcome? fails OutOfBudget {
  claim paid_by_the_row(old budget, budget)
  claim if fails { budget.left <= 0 }
  claim if succeeds and result is none { old budget.left - budget.left >= rows }

  // Without a guide, it never passes over a part that it should find.
  claim every part: List<List<Int>> {
    if succeeds and guide is none and goal.wants(part) and (old self).has_yet_to_try(part, goal) {
      result is some(:found(_)) or (result is none and @has_yet_to_try(part, goal))
    }
  }

  before = budget
  while budget.spent_since(before) < rows {
    decreases (
      max(budget.left, 0),
      @forks.size,
      if @forks.last() is some(last) { last.untried(@moves) } else { 0 },
    )
    invariant every part: List<List<Int>> {
      if guide is none and goal.wants(part) and (old self).has_yet_to_try(part, goal) {
        @has_yet_to_try(part, goal)
      }
    }

    edit fork = @forks.last() else return :impossible
    if fork.tried >= @moves[fork.at].size {
      _ = @forks.pop()
      continue
    }

    fork.tried += 1
    move = @moves[fork.at][fork.latest_choice(@moves)]
    pass = fork.pass
    next_pass = if move.leg.next == 0 { pass + 1 } else { pass }
    var tally = copy fork.tally
    @back_up(fork.row_count)
    if not tally.add(move, @last_row(), goal) { continue }
    match @follow(move, tally, goal, guide, edit budget) {
      :open => {
        at = move.leg.next
        if guide is some(table) and @is_off_course(at, tally, goal, table) { continue }
        @add_fork(next_pass, at, tally, goal)
      }
      :dead_end => {}
      :home =>
        return :found(Part { calls: @calls_made(), laps: goal.laps_to(pass), length: @rows.size })
    }
  }

  none
}

fn Draft.is_off_course(self, at: Int, tally: Tally, goal: Goal, guide: Guide) -> Bool {
  not guide.spares(tally.affected)
    or guide.rules_out(
      at,
      @last_row(),
      goal.longest - (@rows.size - 1),
      goal.most_calls - tally.calls,
    )
}

fn Draft.add_fork(edit self, pass: Int, at: Int, take tally: Tally, goal: Goal) {
  claim identical(@rows, old @rows) and @forks.size == old @forks.size + 1
  claim every part: List<List<Int>> {
    if (old self).has_yet_to_try(part, goal)
        or ((old self).leads_into(part, tally, goal)
          and goal.can_give(@moves, part, @rows.size - 1, at, tally.calls)) {
      @has_yet_to_try(part, goal)
    }
  }

  var first = 0
  if edit @dice is some(dice) and dice.rng.below(dice.odds) == 0 {
    first = dice.rng.below(@moves[at].size)
  }

  @forks.push(Fork { pass, at, row_count: @rows.size, tally, first })
}

fn Fork.latest_choice(self, moves: [List<Move>]) -> Int { (@first + @tried - 1) % moves[@at].size }

// Counts a move from this row. Returns false if the goal doesn't allow it.
fn Tally.add(edit self, move: Move, row: [Int], goal: Goal) -> Bool {
  claim if result { @calls == old @calls + move.call_count() }
  claim every part: List<List<Int>> {
    every number, known in part {
      if known == row
          and old @calls + move.call_count() <= goal.most_calls
          and goal.allows(part, number, move)
          and goal.may_affect_all(part[part.size - 1], old @affected) {
        result and goal.may_affect_all(part[part.size - 1], @affected)
      }
    }
  }

  @calls += move.call_count()
  if @calls > goal.most_calls { return false }
  if move.affected.is_empty() { return true }

  // A call may affect most of the items, so searching the list for each would be far too slow.
  var is_listed = List.filled(row.size, false)
  for item in @affected { is_listed[item] = true }
  for position in move.affected {
    item = row[position]
    if goal.is_unaffected[item] { return false }
    if not is_listed[item] { @affected.push(item) }
  }

  true
}

spec fn Fork.untried(self, moves: [List<Move>]) -> Int {
  max((moves.get(@at)?.size else 0) - @tried, 0)
}

type Progress = open | dead_end | home

fn Draft.follow(
  edit self,
  move: Move,
  tally: Tally,
  goal: Goal,
  guide: read Guide?,
  edit budget: Budget,
) -> Progress fails OutOfBudget {
  spec calls_before = tally.calls - if move.leg.variation is none { 0 } else { 1 }

  claim paid_by_the_row(old budget, budget)
  claim if fails { budget.left <= 0 } else { budget.left < old budget.left }
  claim @forks == old @forks and (old @rows).keys().is_prefix_of(@rows.keys())
  claim every part: List<List<Int>> {
    if succeeds
        and guide is none
        and (old self).leads_into(part, tally, goal)
        and goal.can_give_by(@moves, part, old @rows.size - 1, calls_before, move) {
      result == :home
        or (result == :open
          and @leads_into(part, tally, goal)
          and goal.can_give(@moves, part, @rows.size - 1, move.leg.next, tally.calls))
    }
  }

  leg = move.leg
  for index, change in leg.changes {
    invariant budget.left <= old budget.left - index
    invariant @rows.size == old @rows.size + index and (old @rows).keys().is_prefix_of(@rows.keys())
    invariant every part: List<List<Int>> {
      if (old self).leads_into(part, tally, goal)
          and goal.can_give_by(@moves, part, old @rows.size - 1, calls_before, move) {
        @rows.keys().is_prefix_of(part) and @rows.size < part.size
      }
    }

    row = budget.work_out(@last_row(), change.sources)
    if @rows.size >= goal.shortest and goal.may_end_with(leg, index) {
      if goal.is_met_by(@rows, row, tally.affected, edit budget) { return :home }
    }

    if @rows.size >= goal.longest or not @rows.put(row) { return :dead_end }
    if guide is some(table) and repeats_later(@last_row(), @rows, table.later_heads, edit budget) {
      return :dead_end
    }
  }

  :open
}

fn Draft.last_row(self) -> [Int] { @rows.key_at(@rows.size - 1) }

fn Draft.back_up(edit self, row_count: Size) {
  proved require 0 < row_count <= @rows.size
    and every fork in @forks { fork.row_count <= row_count }
  claim @forks == old @forks and @rows.keys() == (old @rows).keys()[..row_count]

  while @rows.size > row_count {
    decreases @rows.size
    invariant @rows.size >= row_count and @rows.keys().is_prefix_of((old @rows).keys())

    @rows.swap_remove(copy @last_row())
  }
}

fn Draft.calls_made(self) -> List<Call> {
  @forks.filter_map(fork => Call {
    pass: fork.pass,
    name: try @moves[fork.at][fork.latest_choice(@moves)].leg.variation,
  })
}

// Looks among this draft's rows at the pattern's start for one that suggests the heads of the later
// parts. Works out about this many rows at most.
pub fn Draft.suggest_heads(
  self,
  rows: Int,
  goal: Goal,
  edit dice: random.Rng,
  edit budget: Budget,
) -> List<List<Int>>? fails OutOfBudget {
  claim paid_by_the_row(old budget, budget)
  claim if fails { budget.left <= 0 }

  before = budget
  for _ in 0..@forks.size {
    fork = @forks[dice.below(@forks.size)]
    if fork.at != goal.start { continue }
    most = rows - budget.spent_since(before)
    if goal.heads_from(@rows.key_at(fork.row_count - 1), fork.tally.affected, most, edit budget)
        is some(heads) {
      return heads
    }
  }

  none
}
