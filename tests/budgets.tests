// What a question may cost, compared with an easier one. The methods are too large to try in full.
import random
import weave { ConditionError, Conditions }
import ./helpers { Method, bells, pattern_of }

const methods: List<Method> = [
  :plain_bob_minor,
  :plain_bob_major,
  :grandsire_triples,
  :grandsire_caters,
  :cambridge_minor,
  :cambridge_major,
]

fn draw_method(edit dice: random.Rng) -> (Method, Int) {
  method = methods[dice.below(methods.size)]
  (method, if dice.below(2) == 0 { 0 } else { dice.below(method.at + 1) })
}

const most_tried = 1 << 15

// The least budget that's enough, or none if that's above the most that these tests try.
fn least_budget(is_enough: fn(Int) -> Bool fails ConditionError) -> Int? {
  if not is_enough(most_tried) { return none }
  var too_small = -1, enough = most_tried
  while enough - too_small > 1 {
    middle = (too_small + enough) / 2
    if is_enough(middle) { enough = middle } else { too_small = middle }
  }

  enough
}

test "what's composed with one of two variations is composed with both, on ten times the budget" (
  seed: u64,
) {
  var dice = random.new(seed)
  (method, start) = draw_method(edit dice)
  shortest = 1 + dice.below(600)
  ranged = Conditions {
    shortest,
    longest: [shortest + 40, shortest + 200, Int.max_value()][dice.below(3)],
    parts: [1, 1, 2, 3][dice.below(4)],
    most_calls: if dice.below(3) == 0 { dice.below(20) } else { none },
    unaffected: bells(method.width).last_items(dice.below(3)),
  }

  alone = pattern_of(method, each("bob", "single"), start)
  length = shortest.round_up(alone.length())
  wanted = each(ranged, Conditions<Char> { shortest: length, longest: length })
  cost = least_budget(budget => alone.compose(wanted, budget) is :found(_)) else return
  for names in ["bob single", "single bob"] {
    both = pattern_of(method, names, start)
    :found(found) = both.compose(wanted, 10 * cost) else panic("a second variation lost the run")
    expect both.compose(wanted, Int.max_value()) is :found(later) and later.calls == found.calls
  }
}

test "compose settles any length that search does, on five times the budget" (seed: u64) {
  var dice = random.new(seed)
  (method, start) = draw_method(edit dice)
  pattern = pattern_of(method, each("bob", "single", "bob single"), start)

  // Most runs end with a whole lap, or a change short of one.
  length = (1 + dice.below(40)) * pattern.length() - dice.below(3) / 2
  cost = least_budget(budget => pattern.search(length, budget) is not :out_of_budget) else return
  wanted = Conditions<Char> { shortest: length, longest: length }
  answer = pattern.compose(wanted, 5 * cost)
  if pattern.search(length, cost) is :impossible {
    expect answer is :impossible
    return
  }

  :found(found) = answer else panic("compose missed a run that search found")
  expect found.part_passes == (start + length).ceil_div(pattern.length())
  expect pattern.compose(wanted, Int.max_value()) is :found(later) and later.calls == found.calls
}
