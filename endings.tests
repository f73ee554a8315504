import ./samples
import ./tests/helpers { numbers }

// Plays forward from this row in every way, with no thought for repeats.
fn can_come_home(legs: [List<Leg>], at: Int, row: [Int], remaining: Int) -> Bool {
  legs[at].any(leg => {
    var next = copy row
    for change in leg.changes.first_items(remaining) { next = change.apply(next) }
    if leg.changes.size >= remaining { return next == [0, 1, 2, 3] }
    can_come_home(legs, leg.next, next, remaining - leg.changes.size)
  })
}

fn Endings.grow_by(edit self, rows: Int, pays_ahead: Bool, edit budget: Budget) {
  if pays_ahead { @grow_paying_ahead(rows, edit budget) } else { @grow(rows, edit budget) }
}

test "the table rules out just the rows that can't come home, however far it has grown" {
  sample = samples.uneven()
  legs = sample.legs()
  length = each(1..=11)
  var endings = Endings(legs, each(0..4), [0, 1, 2, 3], length), budget = Budget(1_000_000)
  allowance = each(0, 40, 200, 1_000_000)
  endings.grow_by(allowance, each(false, true), edit budget)
  expect 1_000_000 - budget.left <= allowance
  if allowance == 1_000_000 { expect endings.table.size == endings.stops.size }

  for stop in endings.stops {
    for row in samples.every_row_of_four() {
      is_hopeless = not can_come_home(legs, stop.at, row, length - stop.changes)
      expect endings.rules_out(stop, row) == (endings.table.has(stop) and is_hopeless)
    }
  }
}

test "a table with no room left rules nothing more out" {
  sample = samples.plain_hunt()
  legs = sample.legs()
  var endings = Endings(legs, 0, [0, 1, 2, 3], 8), budget = Budget(1000)
  endings.room = 4 * bytes_per_entry + bytes_per_row(4)
  endings.grow_by(1000, each(false, true), edit budget)
  expect endings.table.keys() == [Stop { changes: 6, at: 0 }]
}

// The sizes are written out, so that changing the table's own can't change this too.
test "the table counts all that it holds against its 128 MB" {
  width = each(4, 6, 40)
  sample = samples.hunt_with_a_bob(width)
  legs = sample.legs()
  var endings = Endings(legs, 0, numbers(width), 12), budget = Budget(100_000)
  expect endings.room == 128 << 20

  room = each(500, 5000, 1_000_000)
  endings.room = room
  endings.grow_by(100_000, each(false, true), edit budget)
  leg_count = endings.stops.keys()[..endings.explored].sum(stop => legs[stop.at].size)
  row_count = endings.table.values().sum(rows => rows.size)
  expect 64 * leg_count + (64 + 8 * width) * row_count <= room - endings.room <= room
  if room == 1_000_000 { expect endings.table.size == endings.stops.size }
}

// Eight changes of x14 have four stops. Finding each costs a row, and working back to it costs two.
test "paying ahead, the table pays for each piece, and stops when the budget can't" {
  sample = samples.plain_hunt()
  legs = sample.legs()
  rows = each(0..=13)
  var endings = Endings(legs, 0, [0, 1, 2, 3], 8), budget = Budget(rows)
  if rows < 12 {
    expect endings.grow_paying_ahead(1000, edit budget) fails OutOfBudget {}
    expect endings.table.size == max(rows - 4, 0) / 2
  } else {
    endings.grow_paying_ahead(1000, edit budget)
    expect endings.table.size == 4 and budget.left == rows - 12
  }
}

test "paying by the row, the table finds its stops for nothing, and uses up all of a budget" {
  sample = samples.plain_hunt()
  legs = sample.legs()
  rows = each(0..=9)
  var endings = Endings(legs, 0, [0, 1, 2, 3], 8), budget = Budget(rows)
  if rows < 8 {
    expect endings.grow(1000, edit budget) fails OutOfBudget {}
    expect endings.table.size == rows / 2 and budget.left == 0
  } else {
    endings.grow(1000, edit budget)
    expect endings.table.size == 4 and budget.left == rows - 8
  }
}

test "an allowance that's too small for the next stop is saved" {
  sample = samples.plain_hunt()
  legs = sample.legs()
  var endings = Endings(legs, 0, [0, 1, 2, 3], 8), budget = Budget(1000)
  pays_ahead = each(false, true)
  for _ in 0..11 { endings.grow_by(1, pays_ahead, edit budget) }
  expect endings.table.size == 3
  endings.grow_by(1, pays_ahead, edit budget)
  expect endings.table.size == 4
}
