// How many more rows a search may work out.

pub type Budget { pub readonly left: Int }

pub data OutOfBudget {}

pub fn Budget.new(rows: Int) -> Budget { Budget { left: rows } }

pub fn Budget.spend(edit self, rows: Size) fails OutOfBudget {
  claim fails == (rows > old @left)
  claim @left == if succeeds { old @left - rows } else { old @left }

  if rows > @left { fail OutOfBudget {} }
  @left -= rows
}
