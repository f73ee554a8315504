// A run of rows, each one change after the last, and what can be asked about it.
part proofs/run

import ./change { Change }
import ./distinct { find_duplicate, is_distinct }

// Row 0 is the opening row, and row n is the order after n changes.
pub type Run<Item: Key + Copy + Owned> { pub readonly rows: List<List<Item>> }
  claim @rows.size > 0
  claim every row in @rows { has_each_once(row, @rows[0]) }
  claim every number in 1..@rows.size { moves_one_place(@rows[number - 1], @rows[number]) }

// The row has each of the items, has none of them twice, and has nothing else.
pub spec fn has_each_once<Item: Exact>(row: [Item], items: [Item]) -> Bool {
  row.size == items.size and is_distinct(row) and every item in items { row.has(item) }
}

// Wherever an item is in both rows, those positions are the same or neighbors.
pub spec fn moves_one_place<Item: Exact>(before: [Item], after: [Item]) -> Bool {
  every from, item in before {
    every to, other in after {
      if item == other { from - 1 <= to <= from + 1 }
    }
  }
}

// Begins a run that has only its opening row.
internal fn Run.begin(items: [Item]) -> Run<Item> {
  require find_duplicate(items) is none
  claim result.rows.size == 1 and result.rows[0] == items

  Run { rows: [copy items] }
}

// Adds the row that this change leads to.
internal fn Run.add(edit self, change: Change) {
  require change.sources.size == @rows[0].size
  claim @rows == old @rows + [change.apply((old @rows)[old @rows.size - 1])]

  row = change.apply(@rows[@length()])

  // Without this, the proof is a long search that fails for some importers' items.
  proof a_change_keeps_every_item(@rows[@rows.size - 1], change, row)
  @rows.push(row)
}

// The number of changes, which is one less than the number of rows.
pub fn Run.length(self) -> Size {
  claim result == @rows.size - 1

  @rows.size - 1
}

// Returns the item's position in each row, or none if it isn't one of the run's items.
pub fn Run.path(self, item: Item) -> List<Int>? {
  claim (result is not none) == @rows[0].has(item)
  claim if result is some(path) {
    path.size == @rows.size
      and every number, position in path { @rows[number].get(position) == item }
  }

  if not @rows[0].has(item) { return none }
  @rows.map(row => row.find(item) else panic("every row has every item"))
}

// Whether the last row is the opening row.
pub fn Run.comes_home(self) -> Bool {
  claim result == (@rows[@rows.size - 1] == @rows[0])

  @rows[@length()] == @rows[0]
}

// The numbers of two rows that match.
pub data Repeat { first: Int, again: Int }

// Lists each row that has been seen before, in order, along with where it was first seen. The last
// row of a run that comes home isn't a repeat.
pub fn Run.repeats(self) -> List<Repeat> {
  spec counted = if @comes_home() { @rows.size - 1 } else { @rows.size }

  claim every repeat in result {
    0 <= repeat.first < repeat.again < counted and @rows[repeat.first] == @rows[repeat.again]
  }

  claim every again in 0..counted {
    every first in 0..again {
      if @rows[first] == @rows[again] {
        any repeat in result { repeat.again == again }
      }
    }
  }

  claim every repeat in result { not @rows[..repeat.first].has(@rows[repeat.again]) }
  claim every j, later in result {
    every i in 0..j { result[i].again < later.again }
  }

  var first_seen = Map<[Item], Int>(), repeats = List<Repeat>()
  for again in 0..if @comes_home() { @length() } else { @rows.size } {
    invariant every row, number in first_seen {
      0 <= number < again and @rows[number] == row and not @rows[..number].has(row)
    }

    invariant every number in 0..again { first_seen.has(@rows[number]) }
    invariant every j, later in repeats {
      later.again < again and every i in 0..j { repeats[i].again < later.again }
    }

    first = first_seen.get_or_insert(@rows[again], again)
    if first != again { repeats.push(Repeat { first, again }) }
  }

  repeats
}

// A run that isn't home is rejected with the number of its last row.
pub type Verdict = accepted | repeated(Repeat) | not_home(Int)

Verdict is Shown {
  fn text(self) -> Text {
    match self {
      :accepted => "accepted"
      :repeated(repeat) => "rejected: row {repeat.again} repeats row {repeat.first}"
      :not_home(last) => "rejected: the last row, {last}, isn't the opening row"
    }
  }
}

// Accepts a run that returns to its opening row with no other repeat. If a run has both faults,
// this names its first repeat.
pub fn Run.verdict(self) -> Verdict {
  spec last = @rows.size - 1

  claim (result is :accepted) == is_round_trip(@rows)
  claim if result is :repeated(repeat) {
    0 <= repeat.first < repeat.again <= last
      and @rows[repeat.first] == @rows[repeat.again]
      and not (repeat.first == 0 and repeat.again == last)
      and is_distinct(@rows[..repeat.again])
  }

  claim if result is :not_home(number) {
    number == last and @rows[last] != @rows[0] and is_distinct(@rows)
  }

  if @repeats().first() is some(repeat) { return :repeated(repeat) }
  if @comes_home() { :accepted } else { :not_home(@length()) }
}

// The first and last rows match, and no other two do.
pub spec fn is_round_trip<Item: Exact>(rows: [List<Item>]) -> Bool {
  rows.size > 0 and rows[0] == rows[rows.size - 1] and every j in 0..rows.size {
    every i in 0..j {
      if rows[i] == rows[j] { i == 0 and j == rows.size - 1 }
    }
  }
}
