import ./calls { Detour }
import ./legs as all_legs
import ./notation

// Plays forward from this row in every way, with no thought for repeats.
fn can_come_home(legs: [List<Leg>], at: Int, row: [Int], remaining: Int) -> Bool {
  legs[at].any(leg => {
    var next = copy row
    for change in leg.changes.first_items(remaining) { next = change.apply(next) }
    if leg.changes.size >= remaining { return next == [0, 1, 2, 3] }
    can_come_home(legs, leg.next, next, remaining - leg.changes.size)
  })
}

fn every_row() -> List<List<Int>> {
  var rows = List<List<Int>>(), row: List<Int> = [0, 1, 2, 3]
  for change in notation.parse("x14x14x14x12".repeat(3), 4) {
    row = change.apply(row)
    rows.push(row)
  }

  rows
}

test "the table rules out just the rows that can't come home, however far it has grown" {
  changes = notation.parse("x14x12", 4)
  detours = [
    Detour { name: "short", from: 1, to: 4, changes: notation.parse("34", 4) },
    Detour { name: "long", from: 2, to: 3, changes: notation.parse("12.34", 4) },
  ]

  legs = all_legs.from_each_point(changes, detours)
  length = each(1..=11)
  var endings = Endings(legs, each(0..4), [0, 1, 2, 3], length), budget = Budget(1_000_000)
  allowance = each(0, 40, 200, 1_000_000)
  endings.grow(allowance, edit budget)
  expect 1_000_000 - budget.left <= allowance
  if allowance == 1_000_000 { expect endings.table.size == endings.stops.size }

  for stop in endings.stops {
    for row in every_row() {
      is_hopeless = not can_come_home(legs, stop.at, row, length - stop.changes)
      expect endings.rules_out(stop, row) == (endings.table.has(stop) and is_hopeless)
    }
  }
}

test "a table with no room left rules nothing more out" {
  changes = notation.parse("x14", 4)
  legs = all_legs.from_each_point(changes, [])
  var endings = Endings(legs, 0, [0, 1, 2, 3], 8), budget = Budget(1000)
  endings.room = 4 * bytes_per_entry + (bytes_per_entry + 4 * bytes_per_item)
  endings.grow(1000, edit budget)
  expect endings.table.keys() == [Stop { changes: 6, at: 0 }]
}

// The sizes are written out, so that changing the table's own can't change this too.
test "the table counts all that it holds against its 128 MB" {
  width = each(4, 6, 40)
  bob = Detour { name: "bob", from: 1, to: 2, changes: notation.parse("12", width) }
  changes = notation.parse("x1", width)
  detours = [bob]
  legs = all_legs.from_each_point(changes, detours)
  var endings = Endings(legs, 0, List.filled_by(width, item => item), 12), budget = Budget(100_000)
  expect endings.room == 128 << 20

  room = each(500, 5000, 1_000_000)
  endings.room = room
  endings.grow(100_000, edit budget)
  leg_count = endings.stops.keys()[..endings.explored].sum(stop => legs[stop.at].size)
  row_count = endings.table.values().sum(rows => rows.size)
  expect 64 * leg_count + (64 + 8 * width) * row_count <= room - endings.room <= room
  if room == 1_000_000 { expect endings.table.size == endings.stops.size }
}

// Eight changes of x14 have four stops. Finding each costs a row, and working back to it costs two.
test "the table pays for each row, and stops when the budget can't" {
  changes = notation.parse("x14", 4)
  legs = all_legs.from_each_point(changes, [])
  rows = each(0..=13)
  var endings = Endings(legs, 0, [0, 1, 2, 3], 8), budget = Budget(rows)
  if rows < 12 {
    expect endings.grow(1000, edit budget) fails OutOfBudget {}
    expect endings.table.size == max(rows - 4, 0) / 2
  } else {
    endings.grow(1000, edit budget)
    expect endings.table.size == 4 and budget.left == rows - 12
  }
}

test "billed by the row, the table finds its stops for nothing, and uses up all of a budget" {
  changes = notation.parse("x14", 4)
  legs = all_legs.from_each_point(changes, [])
  rows = each(0..=9)
  var endings = Endings(legs, 0, [0, 1, 2, 3], 8, :by_row), budget = Budget(rows)
  if rows < 8 {
    expect endings.grow(1000, edit budget) fails OutOfBudget {}
    expect endings.table.size == rows / 2 and budget.left == 0
  } else {
    endings.grow(1000, edit budget)
    expect endings.table.size == 4 and budget.left == rows - 8
  }
}

test "an allowance that's too small for the next stop is saved" {
  changes = notation.parse("x14", 4)
  legs = all_legs.from_each_point(changes, [])
  var endings = Endings(legs, 0, [0, 1, 2, 3], 8, each(Billing.all)), budget = Budget(1000)
  for _ in 0..11 { endings.grow(1, edit budget) }
  expect endings.table.size == 3
  endings.grow(1, edit budget)
  expect endings.table.size == 4
}
