// Composing to order, on patterns that are small enough to try in full.
import weave { Call, Conditions, Pattern, Variation }
import ./helpers { ample, bells, bobs, calls_on, composed, doubles, in_order, pattern_of }

test "any length in the range will do, and both of its ends are included" {
  (shortest, longest) = each((101, Int.max_value()), (101, 120), (120, 120))
  composition = composed(doubles(), Conditions { shortest, longest })
  expect composition.run.length() == 120 and composition.part_passes == 12
  expect composition.part_calls == composition.calls
  expect doubles().expand(:passes(12), composition.calls).rows == composition.run.rows
  expect doubles().compose(Conditions { shortest: 101, longest: 119 }, ample) is :impossible
}

test "a last pass that's cut short counts as one" {
  composition = composed(Pattern.new(bells(3), "3.1.3.1"), Conditions { shortest: 1, longest: 6 })
  expect composition.run.length() == 6 and composition.part_passes == 2
}

test "a range with no length from 1 to the number of orders is impossible on any budget" {
  (shortest, longest) = each((121, 5040), (-5, 0), (Int.min_value(), 0), (121, Int.max_value()))
  expect doubles().compose(Conditions { shortest, longest }, each(0, -1, ample)) is :impossible
}

test "any other range takes a budget" {
  (shortest, longest) = each((1, 120), (-5, 1), (120, 5040), (Int.min_value(), Int.max_value()))
  budget = each(0, -1, Int.min_value())
  expect doubles().compose(Conditions { shortest, longest }, budget) is :out_of_budget
}

test "the plain course takes a budget of just its own rows" {
  expect doubles().compose(Conditions { shortest: 40, longest: 120 }, 39) is :out_of_budget
  expect doubles().compose(Conditions { shortest: 40, longest: 120 }, 40) is :found(_)
}

test "a run has no more calls than the most, which may be 0" {
  extent = Conditions<Char> { shortest: 101, longest: 120, most_calls: 3 }
  expect composed(doubles(), extent).calls.size == 3
  expect doubles().compose(Conditions { ..extent, most_calls: 2 }, ample) is :impossible
  expect composed(doubles(), Conditions { shortest: 1, longest: 120, most_calls: 0 }).run.length()
    == 40
}

test "one length keeps to a most number of calls too" {
  extent = Conditions<Char> { shortest: 120, longest: 120 }
  expect doubles().compose(Conditions { ..extent, most_calls: 2 }, ample) is :impossible

  grandsire = pattern_of(:grandsire_doubles)
  _ = composed(grandsire, Conditions { ..extent, most_calls: 6 })
  expect grandsire.compose(Conditions { ..extent, most_calls: 5 }, ample) is :impossible
}

test "a run that needs both variations is found, though each alone is impossible" {
  extent = Conditions<Char> { shortest: 120, longest: 120 }
  expect pattern_of(:grandsire_doubles, each("bob", "single")).compose(extent, ample) is :impossible
  expect composed(pattern_of(:grandsire_doubles), extent).calls
    == in_order(bobs([1, 3, 7, 9]) + calls_on("single", [5, 11]))
}

test "an item is unaffected if the whole variation ends with it in place" {
  pattern =
    Pattern.new(bells(4), "x.14", [Variation { name: "v", at: 1, changes: "x.12", replaces: 1 }])
  two = Conditions { shortest: 2, longest: 2, unaffected: each("3", "33").char_list() }
  composition = composed(pattern, two)
  expect composition.calls == [Call { pass: 0, name: "v" }] and composition.part_passes == 1
  expect pattern.compose(Conditions { ..two, unaffected: [each('1', '2', '4')] }, ample)
    is :impossible
}

fn refusal(conditions: Conditions<Char>, budget: Int) -> Text {
  _ = doubles().compose(conditions, budget) catch error { return "{error}" }
  "not refused"
}

test "faulty conditions are refused on any budget" {
  budget = each(0, ample)
  expect refusal(Conditions { shortest: 120, longest: 60 }, budget)
    == "the shortest length, 120, is above the longest, 60"
  (shortest, longest) = each((1, 120), (121, 5040))
  expect refusal(Conditions { shortest, longest, parts: 0 }, budget)
    == "the number of parts has to be 1 or more, and not 0"
  expect refusal(Conditions { shortest: 1, longest: 120, most_calls: -1 }, budget)
    == "the most calls has to be 0 or more, and not -1"
  expect refusal(Conditions { shortest: 1, longest: 120, unaffected: ['5', '6'] }, budget)
    == "the pattern doesn't have the unaffected item at index 1"
}

test "of several faults, the range is named, then the parts, the most calls and the first item" {
  var wanted = Conditions {
    shortest: 120,
    longest: 60,
    parts: 0,
    most_calls: -1,
    unaffected: ['6'],
  }

  expect doubles().compose(wanted, ample) fails :backward_range(120, 60)
  wanted = Conditions { ..wanted, shortest: 60, longest: 120 }
  expect doubles().compose(wanted, ample) fails :too_few_parts(0)
  wanted.parts = 1
  expect doubles().compose(wanted, ample) fails :negative_calls(-1)
  wanted = Conditions { ..wanted, most_calls: 1, unaffected: ['5', '7', '6'] }
  expect doubles().compose(wanted, ample) fails :unknown_item(1)
}
