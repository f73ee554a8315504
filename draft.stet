// The first part of a composition in the making: a depth-first walk through every way to call the
// variations, which can be paused and resumed. Unlike a Walk, it has no one length to reach.
import random
import ./budget { Budget, OutOfBudget, is_exact }
import ./calls { Call }
import ./goal { Goal, repeats_later }
import ./guide { Guide }
import ./legs { Leg }
import ./moves { Move }

pub data Part { calls: List<Call>, passes: Int, length: Int }

pub type Outcome = found(Part) | impossible

// A Set keeps its order, so `rows` is both the part so far and the test for a repeat. A draft
// without dice tries the plain move first at every fork.
pub type Draft { rows: Set<List<Int>>, forks: List<Fork>, dice: Dice? }

// At one fork in `odds`, any move may be tried first.
type Dice { rng: random.Rng, odds: Int }

// A point that the draft reached with this many rows. It tries the moves there in turn, starting
// from `first` and wrapping around.
data Fork { pass: Int, at: Int, row_count: Size, tally: Tally, first: Int, tried: Size = 0 }

// How many calls have been made, and the items that they've affected.
data Tally { calls: Int, affected: List<Int> }

pub fn Draft.new(goal: Goal, take rng: random.Rng?) -> Draft {
  var draft = Draft { rows: Set.of([goal.opening()]), forks: [], dice: rng.map(Dice.new) }
  draft.add_fork(0, 0, Tally { calls: 0, affected: [] }, goal)
  draft
}

// Some compositions need many calls and some may have only a few, so each draft has its own odds.
fn Dice.new(rng: random.Rng) -> Dice {
  var own = rng
  odds = 2 << own.below(5)
  Dice { rng: own, odds }
}

// Goes on for about this many rows. Returns none if that doesn't settle the search.
pub fn Draft.advance(
  edit self,
  rows: Int,
  goal: Goal,
  guide: read Guide?,
  edit budget: Budget,
) -> Outcome? fails OutOfBudget {
  claim is_exact(old budget, budget)
  claim if fails { budget.left <= 0 }
  claim if succeeds and result is none { old budget.left - budget.left >= rows }

  start = budget.left
  while start - budget.left < rows {
    decreases (
      max(budget.left, 0),
      @forks.size,
      if @forks.last() is some(last) { last.untried(goal) } else { 0 },
    )

    edit fork = @forks.last() else return :impossible
    if fork.tried >= goal.moves[fork.at].size {
      _ = @forks.pop()
      continue
    }

    fork.tried += 1
    move = goal.moves[fork.at][fork.latest_choice(goal)]
    pass = fork.pass
    tally = fork.tally.after(move, @rows.key_at(fork.row_count - 1))
    @back_up(fork.row_count)
    if tally.calls > goal.most_calls or not goal.spares(@rows.key_at(0), tally.affected) {
      continue
    }

    match @follow(move.leg, tally, goal, guide, edit budget) {
      :open => {
        at = move.leg.next
        if guide is some(table) and @is_off_course(at, tally, goal, table) { continue }
        @add_fork(if at == 0 { pass + 1 } else { pass }, at, tally, goal)
      }
      :dead_end => {}
      :home =>
        return :found(Part { calls: @calls_made(goal), passes: pass + 1, length: @rows.size })
    }
  }

  none
}

fn Draft.is_off_course(self, at: Int, tally: Tally, goal: Goal, guide: Guide) -> Bool {
  not guide.spares(tally.affected)
    or guide.rules_out(
      at,
      @last_row(),
      goal.longest - (@rows.size - 1),
      goal.most_calls - tally.calls,
    )
}

fn Draft.add_fork(edit self, pass: Int, at: Int, take tally: Tally, goal: Goal) {
  var first = 0
  if edit @dice is some(dice) and dice.rng.below(dice.odds) == 0 {
    first = dice.rng.below(goal.moves[at].size)
  }

  @forks.push(Fork { pass, at, row_count: @rows.size, tally, first })
}

fn Fork.latest_choice(self, goal: Goal) -> Int { (@first + @tried - 1) % goal.moves[@at].size }

// The tally once this move has been made from this row.
fn Tally.after(self, move: Move, row: [Int]) -> Tally {
  var affected = copy @affected
  for position in move.affected { affected.push_unique(row[position]) }
  Tally { calls: @calls + move.call_count(), affected }
}

spec fn Fork.untried(self, goal: Goal) -> Int {
  max((goal.moves.get(@at)?.size else 0) - @tried, 0)
}

type Progress = open | dead_end | home

fn Draft.follow(
  edit self,
  leg: Leg,
  tally: Tally,
  goal: Goal,
  guide: read Guide?,
  edit budget: Budget,
) -> Progress fails OutOfBudget {
  claim is_exact(old budget, budget)
  claim if fails { budget.left <= 0 } else { budget.left < old budget.left }
  claim @forks == old @forks

  for index, change in leg.changes {
    invariant budget.left <= old budget.left - index

    row = budget.work_out(@last_row(), change.sources)
    ends_a_pass = index == leg.changes.size - 1 and leg.next == 0
    if @rows.size >= goal.shortest and (goal.parts == 1 or ends_a_pass) {
      if goal.is_met_by(@rows, row, tally.affected, edit budget) { return :home }
    }

    if @rows.size >= goal.longest or not @rows.put(row) { return :dead_end }
    if guide is some(table) and repeats_later(@last_row(), @rows, table.later_heads, edit budget) {
      return :dead_end
    }
  }

  :open
}

fn Draft.last_row(self) -> [Int] { @rows.key_at(@rows.size - 1) }

fn Draft.back_up(edit self, row_count: Size) {
  while @rows.size > row_count {
    decreases @rows.size

    @rows.swap_remove(copy @last_row())
  }
}

fn Draft.calls_made(self, goal: Goal) -> List<Call> {
  @forks.filter_map(fork => Call {
    pass: fork.pass,
    name: try goal.moves[fork.at][fork.latest_choice(goal)].leg.variation,
  })
}

// Looks among the ends of this draft's passes for one that suggests the heads of the later parts.
// Works out about this many rows at most.
pub fn Draft.suggest_heads(
  self,
  rows: Int,
  goal: Goal,
  edit dice: random.Rng,
  edit budget: Budget,
) -> List<List<Int>>? fails OutOfBudget {
  claim is_exact(old budget, budget)
  claim if fails { budget.left <= 0 }

  if goal.parts == 1 { return [] }
  start = budget.left
  for _ in 0..@forks.size {
    fork = @forks[dice.below(@forks.size)]
    if fork.at != 0 { continue }
    most = rows - (start - budget.left)
    if goal.heads_from(@rows.key_at(fork.row_count - 1), fork.tally.affected, most, edit budget)
        is some(heads) {
      return heads
    }
  }

  none
}
