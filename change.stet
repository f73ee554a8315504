// One step from a row to the next: some positions stay still, and the rest swap in pairs.

// The item that arrives at a position comes from sources[position].
pub type Change { pub readonly sources: List<Int> }
  claim every position, source in @sources {
    0 <= source < @sources.size
      and position - 1 <= source <= position + 1
      and @sources[source] == position
  }

// A position that has to move, though there's no neighbor left for it to swap with.
pub data Unpaired { position: Int }

spec fn Change.holds_just(self, width: Size, still: Set<Int>) -> Bool {
  @sources.size == width
    and every position, source in @sources { (source == position) == still.has(position) }
}

// Makes the change that holds just the given positions still, in a row of this width.
pub fn Change.new(width: Size, still: Set<Int>) -> Change fails Unpaired {
  claim if succeeds { result.holds_just(width, still) }

  // It's refused only if no change at all would do.
  claim if fails {
    every change: Change { not change.holds_just(width, still) }
  }

  var sources = List<Int>()
  while sources.size < width {
    decreases width - sources.size
    invariant every change: Change {
      if change.holds_just(width, still) { sources.is_prefix_of(change.sources) }
    }

    position = sources.size
    if still.has(position) {
      sources.push(position)
    } else if position + 1 < width and not still.has(position + 1) {
      sources.push(position + 1)
      sources.push(position)
    } else {
      fail Unpaired { position }
    }
  }

  Change { sources }
}

// Returns the row that follows this one. A change undoes itself, so it's also the row before.
pub fn Change.apply<Item: Copy + Owned>(self, row: [Item]) -> List<Item> {
  require row.size == @sources.size
  claim result.size == row.size
  claim every position, source in @sources { identical(result[position], row[source]) }

  rearranged(row, @sources)
}

// Makes a row, in which each position gets the item that `row` has at its source. The rows of runs
// and of searches are all made here, so that claims can count them.
pub fn rearranged<Item: Copy + Owned>(row: [Item], sources: [Int]) -> List<Item> {
  sources.map(source => row[source])
}

// What `rearranged` returns, for claims.
pub spec fn looked_up(row: [Int], sources: [Int]) -> [Int] {
  sources.map(source => row.get(source) else 0)
}

// How many rows a function really made, whatever it says that it spent.
pub spec fn rows_worked_out() -> Int { rearranged.calls.size }
