// Compares the search with a model that shares no code with the package. The patterns include what
// ringers' methods don't: changes where nothing moves, and variations that overlap or change the
// length of a pass.
import random
import weave { Pattern, Variation }

// The item at each of these positions swaps with the next one.
data Swaps { positions: List<Int>, written: Text }

// Changes that can take the place of the pattern's from..to. Each of its own changes is one too.
data Way { from: Int, to: Int, changes: List<Swaps> }

const orders_of = [1, 1, 2, 6, 24, 120]

fn draw_swaps(edit dice: random.Rng, width: Int) -> Swaps {
  var positions = List<Int>(), written = "", position = 0
  while position < width {
    if position + 1 < width and dice.below(3) > 0 {
      positions.push(position)
      position += 2
    } else {
      position += 1
      written.add("{position}")
    }
  }

  Swaps { positions, written: if written.is_empty() { "x" } else { written } }
}

fn draw_changes(edit dice: random.Rng, width: Int, most: Int) -> List<Swaps> {
  List.filled_by(1 + dice.below(most), _ => draw_swaps(edit dice, width))
}

fn written(changes: [Swaps]) -> Text { changes.map(change => change.written).join(".") }

// Whether these rows can go on, from this point of the pattern, to an accepted run of this length.
fn can_finish(ways: [Way], pass_length: Int, rows: [List<Int>], at: Int, length: Int) -> Bool {
  ways.any(way => {
    if way.from != at { return false }
    var more = copy rows
    for change in way.changes {
      var row = copy more[more.size - 1]
      for position in change.positions { row.swap(position, position + 1) }
      if more.size == length { return row == more[0] }
      if more.has(row) { return false }
      more.push(row)
    }

    can_finish(ways, pass_length, more, way.to % pass_length, length)
  })
}

test "a search finds a run just when the model does, and the same calls on any budget" (seed: u64) {
  var dice = random.new(seed)
  items = List.filled_by(1 + dice.below(5), item => item)
  plain = draw_changes(edit dice, items.size, 6)
  var ways = List.filled_by(plain.size, at => Way { from: at, to: at + 1, changes: [plain[at]] })
  var variations = List<Variation>()
  for number in 0..dice.below(5) {
    at = dice.below(plain.size)
    replaces = 1 + dice.below(plain.size - at)
    changes = draw_changes(edit dice, items.size, 4)
    ways.push(Way { from: at, to: at + replaces, changes })
    variations.push(Variation { name: "v{number}", at, changes: written(changes), replaces })
  }

  pattern = Pattern.new(items, written(plain), variations)
  for length in 1..=12 {
    // With no budget, a search can only tell that there are too few orders.
    unfunded = pattern.search(length, budget: 0)
    expect if length > orders_of[items.size] {
      unfunded is :impossible
    } else {
      unfunded is :out_of_budget
    }

    answer = pattern.search(length, budget: Int.max_value())
    if not can_finish(ways, plain.size, [items], 0, length) {
      expect answer is :impossible
      continue
    }

    :found(solution) = answer else panic("the search missed a run of {length}")
    var was_found = false
    for times in [1, 2, 5, 10, 40] {
      match pattern.search(length, budget: times * length) {
        :found(sooner) => {
          expect sooner.calls == solution.calls
          was_found = true
        }
        :out_of_budget => expect not was_found
        :impossible => panic("the search denied a run of {length}")
      }
    }
  }
}
