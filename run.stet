// A run of rows, each one change after the last.
import ./change { Change }

// Row 0 is the opening row, and row n is the order after n changes.
pub type Run<Item: Key + Copy + Owned> { pub readonly rows: List<List<Item>> }
  claim @rows.size > 0
  claim every row in @rows { has_each_once(row, @rows[0]) }
  claim every number in 1..@rows.size { moves_one_place(@rows[number - 1], @rows[number]) }

// The row has each of the items, has none of them twice, and has nothing else.
pub spec fn has_each_once<Item: Exact>(row: [Item], items: [Item]) -> Bool {
  row.size == items.size and is_distinct(row) and every item in items { row.has(item) }
}

pub spec fn is_distinct<Item: Exact>(row: [Item]) -> Bool {
  every i in 0..row.size {
    every j in 0..i { row[i] != row[j] }
  }
}

// Wherever an item is in both rows, those positions are the same or neighbors.
pub spec fn moves_one_place<Item: Exact>(before: [Item], after: [Item]) -> Bool {
  every from, item in before {
    every to, other in after {
      if item == other { from - 1 <= to <= from + 1 }
    }
  }
}

// Begins a run that has only its opening row.
internal fn Run.start(items: [Item]) -> Run<Item> {
  proved require is_distinct(items)
  claim result.rows.size == 1 and result.rows[0] == items

  Run { rows: [copy items] }
}

// Adds the row that this change leads to.
internal fn Run.add(edit self, change: Change) {
  require change.sources.size == @rows[0].size
  claim @rows == old @rows + [change.apply((old @rows)[old @rows.size - 1])]

  @rows.push(change.apply(@rows[@length()]))
}

// The number of changes, which is one less than the number of rows.
pub fn Run.length(self) -> Size { @rows.size - 1 }

// Returns the item's position in each row, or none if it isn't one of the run's items.
pub fn Run.path(self, item: Item) -> List<Int>? {
  claim (result is not none) == @rows[0].has(item)
  claim if result is some(path) {
    path.size == @rows.size
      and every number, position in path { @rows[number].get(position) == item }
  }

  if not @rows[0].has(item) { return none }
  @rows.map(row => row.find(item) else panic("every row has every item"))
}
