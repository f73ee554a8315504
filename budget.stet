// How many more rows a search may work out.
import ./change { Change }

pub type Budget { pub readonly left: Int }

pub data OutOfBudget {}

pub fn Budget.new(rows: Int) -> Budget {
  claim result.left == rows

  Budget { left: rows }
}

pub fn Budget.spend(edit self, rows: Size) fails OutOfBudget {
  claim fails == (rows > old @left)
  claim @left == if succeeds { old @left - rows } else { old @left }

  if rows > @left { fail OutOfBudget {} }
  @left -= rows
}

// Every row that a function worked out was paid for from this budget, which never went into debt.
// It counts the calls that make rows, so it doesn't rely on what the search says that it spent.
pub spec fn paid_for_each_row(before: Budget, after: Budget) -> Bool {
  Change.apply.calls.size <= before.left - after.left and after.left >= min(before.left, 0)
}

// All that a function spent went on rows that it worked out.
pub spec fn spent_only_on_rows(before: Budget, after: Budget) -> Bool {
  Change.apply.calls.size == before.left - after.left
}

// Pays for one row, and makes it: each position gets the item that `row` has at its source.
pub fn Budget.work_out(edit self, row: [Int], sources: [Int]) -> List<Int> fails OutOfBudget {
  claim is_exact(old self, self)
  claim fails == (old @left <= 0)
  claim @left == if succeeds { old @left - 1 } else { old @left }
  claim if succeeds { result == looked_up(row, sources) }

  @spend(1)
  rearranged(row, sources)
}

pub fn rearranged(row: [Int], sources: [Int]) -> List<Int> { sources.map(source => row[source]) }

// A function spent one for each row that it worked out by `rearranged`, and never went into debt.
pub spec fn is_exact(before: Budget, after: Budget) -> Bool {
  rearranged.calls.size == before.left - after.left
    and min(before.left, 0) <= after.left <= before.left
}

// What `rearranged` returns, for claims.
pub spec fn looked_up(row: [Int], sources: [Int]) -> [Int] {
  sources.map(source => row.get(source) else 0)
}
