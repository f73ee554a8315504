// Where a depth-first search has got to: its rows so far, and the forks that it can go back to.
//
// Both searches keep one. A Walk chooses among legs, to reach one length. A Draft chooses among
// moves, notes at each fork what its calls have done, and may end at many lengths. So each has its
// own way to follow a choice, and its own short loop, which proves that it passes over no answer.
import random
import ./calls { Call }

// `choices` lists those at each point of the pattern, with the plain one first. A Set keeps its
// order, so `rows` is both the run so far and the test for a repeat.
pub type Trail<Choice, Note: Owned> {
  pub readonly choices: [List<Choice>],
  pub readonly rows: Set<List<Int>>,
  pub readonly forks: List<Fork<Note>>,
  dice: Dice?,
}
  claim @rows.size > 0
  claim every depth, fork in @forks {
    0 < fork.row_count <= @rows.size
      and every earlier in 0..depth { @forks[earlier].row_count <= fork.row_count }
  }

// A point that was reached with this many rows. Its choices are tried in turn, beginning with
// `first` and wrapping around.
pub data Fork<Note: Owned> {
  pass: Int,
  at: Int,
  row_count: Size,
  note: Note,
  first: Int,
  tried: Size = 0,
}

// At one fork in `odds`, any choice may be tried first. At the others, and without dice, the plain
// one is, since a run with fewer calls is easier to perform.
pub data Dice { rng: random.Rng, odds: Int }

// What following a choice led to.
pub type Progress = open | dead_end | home

// It has nothing to try until it's given its first fork.
pub fn Trail.new(
  choices: [List<Choice>],
  take opening: List<Int>,
  take dice: Dice?,
) -> Trail<Choice, Note> {
  Trail { choices, rows: Set.of([opening]), forks: [], dice }
}

// The run parts from the trail at some fork, by a choice that hasn't been tried there and that
// gives the rest of it.
pub spec fn Trail.has_yet_to_try(
  self,
  run: [List<Int>],
  gives_rest: fn(Fork<Note>, Choice) -> Bool,
) -> Bool {
  any fork in @forks {
    0 <= fork.at < @choices.size
      and 0 < fork.row_count <= @rows.size
      and fork.row_count <= run.size
      and (every number in 0..fork.row_count { @rows.keys()[number] == run[number] })
      and any index, choice in @choices[fork.at] {
        fork.is_untried(index, @choices[fork.at].size) and gives_rest(fork, choice)
      }
  }
}

spec fn Fork.is_untried(self, index: Int, count: Int) -> Bool {
  turn = if index >= @first { index - @first } else { index - @first + count }
  0 <= @first < count and turn >= @tried
}

// How many choices the latest fork has left.
pub spec fn Trail.untried(self) -> Int {
  fork = @forks.last() else return 0
  max((@choices.get(fork.at)?.size else 0) - fork.tried, 0)
}

// Adds a fork after the latest row. Point 0 begins a new pass. As a call, this would slow a walk
// with short legs.
pub inline fn Trail.add_fork(edit self, at: Int, take note: Note) {
  var pass = 0, first = 0
  if @forks.last() is some(last) {
    pass = if at == 0 { last.pass + 1 } else { last.pass }
  }

  if edit @dice is some(dice) and dice.rng.below(dice.odds) == 0 {
    first = dice.rng.below(@choices[at].size)
  }

  @forks.push(Fork { pass, at, row_count: @rows.size, note, first })
}

// Goes back to the latest fork that has a choice left, and takes that. Returns none if no fork has.
pub fn Trail.next_choice(edit self) -> read Choice? {
  loop {
    decreases @forks.size
    invariant @forks.is_prefix_of(old @forks)
    invariant every fork in (old @forks)[@forks.size..] { @is_used_up(fork) }

    edit fork = try @forks.last()
    here = @choices[fork.at]
    if fork.tried < here.size {
      fork.tried += 1
      taken = fork.taken(here.size)
      @back_up(fork.row_count)
      return here[taken]
    }

    _ = @forks.pop()
  }
}

spec fn Trail.is_used_up(self, fork: Fork<Note>) -> Bool {
  0 <= fork.at < @choices.size and fork.tried >= @choices[fork.at].size
}

fn Trail.back_up(edit self, row_count: Size) {
  proved require 0 < row_count <= @rows.size
    and every fork in @forks { fork.row_count <= row_count }
  claim @choices == old @choices and @forks == old @forks
  claim @rows.keys() == (old @rows).keys()[..row_count]

  while @rows.size > row_count {
    decreases @rows.size
    invariant @rows.size >= row_count and @rows.keys().is_prefix_of((old @rows).keys())

    @rows.swap_remove(copy @last_row())
  }
}

// Which of its choices, if it has this many, was last taken.
fn Fork.taken(self, count: Int) -> Int {
  index = @first + @tried - 1
  if index < count { index } else { index - count }
}

// Returns false, and adds nothing, if the row is a repeat.
pub fn Trail.add_row(edit self, take row: List<Int>) -> Bool { @rows.put(row) }

pub fn Trail.last_row(self) -> [Int] { @rows.key_at(@rows.size - 1) }

pub fn Trail.last_fork(self) -> read Fork<Note> { @forks[@forks.size - 1] }

// It's told which variation a choice calls, if any.
pub fn Trail.calls_made(self, variation_of: fn(Choice) -> Str?) -> List<Call> {
  @forks.filter_map(fork => {
    here = @choices[fork.at]
    Call { pass: fork.pass, name: try variation_of(here[fork.taken(here.size)]) }
  })
}
