// Where a run ends.
import ./plan { Plan }
import ./run { Run }

// When a run ends: after so many changes, after so many passes through the pattern, or as soon as
// it comes home but after no more than so many changes.
pub type Until = changes(Int) | passes(Int) | home_within(Int)

internal fn Until.count(self) -> Int {
  match self {
    :changes(count) | :passes(count) | :home_within(count) => count
  }
}

// Whether the run ends at its latest row, even if that's partway through a pass.
pub fn ends_midway<Item: Key + Copy + Owned>(until: Until, run: Run<Item>) -> Bool {
  match until {
    :changes(count) => run.length() == count
    :passes(_) => false
    :home_within(count) => run.length() == count or run.comes_home()
  }
}

// The rows go as far as they were asked to, and no further.
pub spec fn ends_as_asked<Item: Exact>(rows: [List<Item>], until: Until, plan: Plan) -> Bool {
  length = rows.size - 1
  length > 0 and match until {
    :changes(count) => length == count
    :passes(count) => length == plan.changes_before(count, 0).size
    :home_within(count) =>
      length <= count and (length == count or rows[length] == rows[0]) and stays_away(rows, length)
  }
}

// The rows stop short of where they were asked to end, though this says nothing about passes.
pub spec fn may_go_on<Item: Exact>(rows: [List<Item>], until: Until) -> Bool {
  match until {
    :changes(count) => rows.size <= count
    :passes(_) => true
    :home_within(count) => rows.size <= count and stays_away(rows, rows.size)
  }
}

// The opening row doesn't come up again before the row of this number.
spec fn stays_away<Item: Exact>(rows: [List<Item>], end: Int) -> Bool {
  every number, row in rows {
    if 0 < number < end { row != rows[0] }
  }
}
