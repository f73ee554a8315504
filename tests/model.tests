// Compares both searches with models that share no code with the package. The patterns include what
// ringers' methods don't: changes where nothing moves, and variations that overlap or change the
// length of a pass.
import random
import weave { Call, Conditions, Pattern, Variation }
import ./helpers { numbers }

// The item at each of these positions swaps with the next one.
data Swaps { positions: List<Int>, written: Text }

// Changes that can take the place of the pattern's from..to. Each of its own changes is one too.
data Way { from: Int, to: Int, changes: List<Swaps>, name: Text? = none }

data Drawn {
  items: List<Int>,
  plain: List<Swaps>,
  ways: List<Way>,
  start: Int,
  pattern: Pattern<Int>,
}

const orders_of = [1, 1, 2, 6, 24, 120]

fn draw_swaps(edit dice: random.Rng, width: Int) -> Swaps {
  var positions = List<Int>(), written = "", position = 0
  while position < width {
    if position + 1 < width and dice.below(3) > 0 {
      positions.push(position)
      position += 2
    } else {
      position += 1
      written.add("{position}")
    }
  }

  Swaps { positions, written: if written.is_empty() { "x" } else { written } }
}

fn draw_changes(edit dice: random.Rng, width: Int, most: Int) -> List<Swaps> {
  List.filled_by(1 + dice.below(most), _ => draw_swaps(edit dice, width))
}

fn written(changes: [Swaps]) -> Text { changes.map(change => change.written).join(".") }

fn draw_pattern(edit dice: random.Rng, may_start_late: Bool) -> Drawn {
  items = numbers(1 + dice.below(5))
  plain = draw_changes(edit dice, items.size, 6)
  var ways = List.filled_by(plain.size, at => Way { from: at, to: at + 1, changes: [plain[at]] })
  var variations = List<Variation>()
  for number in 0..dice.below(5) {
    at = dice.below(plain.size)
    replaces = 1 + dice.below(plain.size - at)
    changes = draw_changes(edit dice, items.size, 4)
    ways.push(Way { from: at, to: at + replaces, changes, name: "v{number}" })
    variations.push(Variation { name: "v{number}", at, changes: written(changes), replaces })
  }

  start = if may_start_late { dice.below(plain.size) } else { 0 }
  Drawn {
    items,
    plain,
    ways,
    start,
    pattern: Pattern.new(items, written(plain), variations, start),
  }
}

// Whether these rows can go on, from this point of the pattern, to an accepted run of this length.
fn can_finish(ways: [Way], pass_length: Int, rows: [List<Int>], at: Int, length: Int) -> Bool {
  ways.any(way => {
    if way.from != at { return false }
    var more = copy rows
    for change in way.changes {
      var row = copy more[more.size - 1]
      for position in change.positions { row.swap(position, position + 1) }
      if more.size == length { return row == more[0] }
      if more.has(row) { return false }
      more.push(row)
    }

    can_finish(ways, pass_length, more, way.to % pass_length, length)
  })
}

test "a search finds a run just when the model does, and the same calls on any budget" (seed: u64) {
  var dice = random.new(seed)
  Drawn { items, plain, ways, start, pattern } = draw_pattern(edit dice, each(false, true))
  for length in 1..=12 {
    // With no budget, a search can only tell that there are too few orders.
    unfunded = pattern.search(length, budget: 0)
    expect if length > orders_of[items.size] {
      unfunded is :impossible
    } else {
      unfunded is :out_of_budget
    }

    answer = pattern.search(length, budget: Int.max_value())
    if not can_finish(ways, plain.size, [items], start, length) {
      expect answer is :impossible
      continue
    }

    :found(solution) = answer else panic("the search missed a run of {length}")
    var was_found = false
    for times in [1, 2, 5, 10, 40] {
      match pattern.search(length, budget: times * length) {
        :found(sooner) => {
          expect sooner.calls == solution.calls
          was_found = true
        }
        :out_of_budget => expect not was_found
        :impossible => panic("the search denied a run of {length}")
      }
    }
  }
}

// A call, and the number of changes that came before it.
data Made { call: Call, changes: Int }

// A run so far, which is at this point of this pass, and the items that its calls have affected.
// `laps` has the number of laps for each number of changes after which it was at the start again,
// and not inside a variation.
data Touch {
  rows: List<List<Int>>,
  pass: Int = 0,
  at: Int,
  made: List<Made> = [],
  affected: List<Int> = [],
  laps: Map<Int, Int> = Map(),
}

// An accepted run, and how many passes it began.
data Finished { length: Int, passes: Int, touch: Touch }

const longest_modeled = 12

fn after(row: [Int], changes: [Swaps]) -> List<Int> {
  var next = copy row
  for change in changes {
    for position in change.positions { next.swap(position, position + 1) }
  }

  next
}

// Adds every accepted run that begins with this touch.
fn finish(drawn: Drawn, touch: Touch, edit runs: List<Finished>) {
  for way in drawn.ways {
    if way.from == touch.at { finish_by(drawn, touch, way, edit runs) }
  }
}

fn finish_by(drawn: Drawn, take touch: Touch, way: Way, edit runs: List<Finished>) {
  var more = touch
  before = copy more.rows[more.rows.size - 1]
  if way.name is some(name) {
    more.made.push(Made { call: Call { pass: more.pass, name }, changes: more.rows.size - 1 })
    (called, plain) = (after(before, way.changes), after(before, drawn.plain[way.from..way.to]))
    more.affected += drawn.items.filter(item => called.find(item) != plain.find(item))
  }

  passes = more.pass + 1
  more.at = way.to % drawn.plain.size
  if more.at == 0 { more.pass += 1 }
  if more.at == drawn.start { more.laps[more.rows.size - 1 + way.changes.size] = more.pass }

  for count in 1..=way.changes.size {
    row = after(before, way.changes[..count])
    if row == drawn.items {
      runs.push(Finished { length: more.rows.size, passes, touch: more })
    }

    if more.rows.has(row) or more.rows.size == longest_modeled { return }
    more.rows.push(row)
  }

  finish(drawn, more, edit runs)
}

// The calls that are made during one of so many equal stretches.
fn Finished.part(self, number: Int, parts: Int) -> List<Made> {
  @touch.made.filter(made => made.changes / (@length / parts) == number)
}

// The laps in a part, or none if the run isn't in this many parts.
fn Finished.part_laps(self, parts: Int) -> Int? {
  if parts == 1 { return @passes }
  if @length % parts != 0 { return none }
  changes = @length / parts
  laps = try @touch.laps.get(changes)
  first = @part(0, parts).map(made => (made.call.name, made.changes))
  for number in 1..parts {
    later = @part(number, parts).map(made => (made.call.name, made.changes % changes))
    if later != first or @touch.laps.get((number + 1) * changes) != (number + 1) * laps {
      return none
    }
  }

  laps
}

fn Finished.meets(self, conditions: Conditions<Int>) -> Bool {
  @part_laps(conditions.parts) is not none
    and conditions.shortest <= @length <= conditions.longest
    and not (conditions.most_calls is some(most) and @touch.made.size > most)
    and not conditions.unaffected.any(item => @touch.affected.has(item))
}

fn draw_conditions(edit dice: random.Rng, items: [Int]) -> Conditions<Int> {
  longest = dice.below(longest_modeled + 1)
  Conditions {
    shortest: longest - dice.below(longest + 2),
    longest,
    parts: 1 + dice.below(4),
    most_calls: if dice.below(2) == 0 { dice.below(7) } else { none },
    unaffected: List.filled_by(dice.below(3), _ => dice.below(items.size)),
  }
}

test "compose finds one of the model's runs if it has any, and the same one on any budget" (
  seed: u64,
) {
  var dice = random.new(seed), runs = List<Finished>()
  drawn = draw_pattern(edit dice, each(false, true))
  finish(drawn, Touch { rows: [drawn.items], at: drawn.start }, edit runs)
  for _ in 0..40 {
    conditions = draw_conditions(edit dice, drawn.items)
    wanted = runs.filter(run => run.meets(conditions))
    answer = drawn.pattern.compose(conditions, budget: Int.max_value())
    if wanted.is_empty() {
      expect answer is :impossible
      continue
    }

    :found(found) = answer else panic("compose missed a run")
    expect wanted.any(run => {
      run.touch.made.map(made => made.call) == found.calls
        and run.length == found.run.length()
        and run.part_laps(conditions.parts) == found.part_passes
        and run.part(0, conditions.parts).map(made => made.call) == found.part_calls
    })

    expect drawn.pattern.expand(:changes(found.run.length()), found.calls).rows == found.run.rows
    var was_found = false
    for times in [1, 2, 5, 10, 40] {
      match drawn.pattern.compose(conditions, budget: times * found.run.length()) {
        :found(sooner) => {
          expect sooner.calls == found.calls
          was_found = true
        }
        :out_of_budget => expect not was_found
        :impossible => panic("compose denied a run")
      }
    }
  }
}

// A run that's found has passed compose's own check, so this is mostly a search for panics.
test "beyond the model's lengths, compose still denies none of the model's runs" (seed: u64) {
  var dice = random.new(seed), runs = List<Finished>()
  drawn = draw_pattern(edit dice, each(false, true))
  finish(drawn, Touch { rows: [drawn.items], at: drawn.start }, edit runs)
  for _ in 0..10 {
    conditions = Conditions {
      ..draw_conditions(edit dice, drawn.items),
      shortest: dice.below(orders_of[drawn.items.size] + 1),
      longest: Int.max_value(),
    }

    match drawn.pattern.compose(conditions, budget: 5000) {
      :found(found) => expect found.run.length() >= conditions.shortest
      :impossible => expect not runs.any(run => run.meets(conditions))
      :out_of_budget => {}
    }
  }
}
