import ./samples

// Plays forward from this row in every way, with no thought for repeats.
fn can_come_home(moves: [List<Move>], at: Int, row: [Int], changes: Int) -> Bool {
  moves[at].any(move => {
    var next = copy row
    for change in move.leg.changes.first_items(changes) {
      next = change.apply(next)
      if next == [0, 1, 2, 3] { return true }
    }

    left = changes - move.leg.changes.size
    left > 0 and can_come_home(moves, move.leg.next, next, left)
  })
}

// Every row that a run can have at each point where it chooses a move.
fn reachable(moves: [List<Move>]) -> Set<Spot> {
  var spots = Set.of([Spot { at: 0, row: [0, 1, 2, 3] }]), explored = 0
  while explored < spots.size {
    spot = copy spots.key_at(explored)
    for move in moves[spot.at] {
      var row = copy spot.row
      for change in move.leg.changes { row = change.apply(row) }
      spots.add(Spot { at: move.leg.next, row })
    }

    explored += 1
  }

  spots
}

fn any_run_of(width: Size) -> Goal {
  Goal {
    start: 0,
    parts: 1,
    shortest: 1,
    longest: 24,
    most_calls: Int.max_value(),
    is_unaffected: List.filled(width, false),
  }
}

test "with no limit on calls, a guide only stops a draft that can't come home in time" {
  sample = samples.uneven()
  moves = sample.repertoire().moves
  goal = any_run_of(4)
  var budget = Budget(1_000_000), guide = Guide.new(goal, moves, [], edit budget)
  rows = each(0, 10, 50, 100_000)
  guide.grow(rows, edit budget)

  spots = reachable(moves)
  for row in samples.every_row_of_four() {
    for at in 0..4 {
      for left in 1..8 {
        is_hopeless = not can_come_home(moves, at, row, left)
        if guide.rules_out(at, row, left, 100) {
          expect is_hopeless or not spots.has(Spot { at, row })
        } else {
          expect not is_hopeless or rows < 100_000
        }
      }
    }
  }
}

// The sizes are written out, so that changing the guide's own can't change this too.
test "a guide counts its table against its 128 MB" {
  width = each(6, 40)
  sample = samples.hunt_with_a_bob(width)
  moves = sample.repertoire().moves
  goal = any_run_of(width)
  var budget = Budget(1_000_000), guide = Guide.new(goal, moves, [], edit budget)
  size = 128 + 8 * width
  expect guide.room <= (128 << 20) - size * guide.distances.size

  before = guide.distances.size
  guide.room = 10 * size
  guide.grow(100_000, edit budget)
  expect guide.distances.size == before + 10 and budget.left > 999_000
}
