// How many more rows a search may work out. A search makes every row by `Budget.work_out`, which
// pays for it.
import ./change { looked_up, rearranged, rows_worked_out }

pub type Budget { pub readonly left: Int }

pub data OutOfBudget {}

pub fn Budget.new(rows: Int) -> Budget {
  claim result.left == rows

  Budget { left: rows }
}

// Pays for one row, and makes it: each position gets the item that `row` has at its source.
pub fn Budget.work_out(edit self, row: [Int], sources: [Int]) -> List<Int> fails OutOfBudget {
  claim paid_by_the_row(old self, self)
  claim fails == (old @left <= 0)
  claim @left == if succeeds { old @left - 1 } else { old @left }
  claim if succeeds { result == looked_up(row, sources) }

  @spend(1)
  rearranged(row, sources)
}

pub fn Budget.spent_since(self, before: Budget) -> Int { before.left - @left }

// Moves this many rows to a budget of their own.
pub fn Budget.set_aside(edit self, rows: Size) -> Budget fails OutOfBudget {
  @spend(rows)
  Budget { left: rows }
}

fn Budget.spend(edit self, rows: Size) fails OutOfBudget {
  claim fails == (rows > old @left)
  claim @left == if succeeds { old @left - rows } else { old @left }

  if rows > @left { fail OutOfBudget {} }
  @left -= rows
}

// A function spent one for each row that it worked out, and nothing else, and never went into debt.
pub spec fn paid_by_the_row(before: Budget, after: Budget) -> Bool {
  rows_worked_out() == before.left - after.left and min(before.left, 0) <= after.left <= before.left
}
