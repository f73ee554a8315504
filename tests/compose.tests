// Composing to order, on patterns that are small enough to try in full.
import weave { Call, Conditions, Pattern, Variation }
import ./helpers { ample, bells, bobs, composed, doubles, pattern_of }

test "any length in the range will do, and both of its ends are included" {
  (shortest, longest) = each((101, Int.max_value()), (101, 120), (120, 120))
  composition = composed(doubles(), Conditions { shortest, longest })
  expect composition.run.length() == 120 and composition.part_passes == 12
  expect composition.part_calls == composition.calls
  expect doubles().expand(:passes(12), composition.calls).rows == composition.run.rows
  expect doubles().compose(Conditions { shortest: 101, longest: 119 }, ample) is :impossible
}

test "a last pass that's cut short counts as one" {
  composition = composed(Pattern.new(bells(3), "3.1.3.1"), Conditions { shortest: 1, longest: 6 })
  expect composition.run.length() == 6 and composition.part_passes == 2
}

test "a range with no length from 1 to the number of orders is impossible on any budget" {
  (shortest, longest) = each((121, 5040), (-5, 0), (Int.min_value(), 0), (121, Int.max_value()))
  expect doubles().compose(Conditions { shortest, longest }, each(0, -1, ample)) is :impossible
}

test "any other range takes a budget" {
  (shortest, longest) = each((1, 120), (-5, 1), (120, 5040), (Int.min_value(), Int.max_value()))
  budget = each(0, -1, Int.min_value())
  expect doubles().compose(Conditions { shortest, longest }, budget) is :out_of_budget
}

test "the plain course takes a budget of just its own rows" {
  expect doubles().compose(Conditions { shortest: 40, longest: 120 }, 39) is :out_of_budget
  expect doubles().compose(Conditions { shortest: 40, longest: 120 }, 40) is :found(_)
}

test "a run has no more calls than the most, which may be 0" {
  extent = Conditions<Char> { shortest: 101, longest: 120, most_calls: 3 }
  expect composed(doubles(), extent).calls.size == 3
  expect doubles().compose(Conditions { ..extent, most_calls: 2 }, ample) is :impossible
  expect composed(doubles(), Conditions { shortest: 1, longest: 120, most_calls: 0 }).run.length()
    == 40
}

test "an item is unaffected if the whole variation ends with it in place" {
  pattern =
    Pattern.new(bells(4), "x.14", [Variation { name: "v", at: 1, changes: "x.12", replaces: 1 }])
  two = Conditions { shortest: 2, longest: 2, unaffected: each("3", "33").char_list() }
  composition = composed(pattern, two)
  expect composition.calls == [Call { pass: 0, name: "v" }] and composition.part_passes == 1
  expect pattern.compose(Conditions { ..two, unaffected: [each('1', '2', '4')] }, ample)
    is :impossible
}

test "every order of five bells comes in three parts, with any one working bell unaffected" {
  (bell, passes) = each(('5', [3, 7, 11]), ('2', [1, 5, 9]))
  wanted = Conditions {
    shortest: 101,
    longest: Int.max_value(),
    parts: 3,
    most_calls: 3,
    unaffected: [bell],
  }

  composition = composed(doubles(), wanted)
  expect composition.run.length() == 120 and composition.calls == bobs(passes)
  expect composition.part_passes == 4
  expect composition.part_calls == bobs(passes[..1])

  expect doubles().compose(Conditions { ..wanted, most_calls: 2 }, ample) is :impossible
  expect doubles().compose(Conditions { ..wanted, parts: 2 }, ample) is :impossible
  expect doubles().compose(Conditions { ..wanted, unaffected: ['4', '5'] }, ample) is :impossible
}

test "a part may have no calls, but has a whole number of passes" {
  plain = Conditions<Char> { shortest: 1, longest: 120, most_calls: 0 }
  (parts, part_passes) = each((1, 4), (2, 2), (4, 1))
  composition = composed(doubles(), Conditions { ..plain, parts })
  expect composition.run.length() == 40 and composition.part_passes == part_passes
  expect composition.calls.is_empty() and composition.part_calls.is_empty()
  expect doubles().compose(Conditions { ..plain, parts: each(3, 8, Int.max_value()) }, ample)
    is :impossible
}

test "a run in parts can't end partway through a pass" {
  conditions = Conditions<Char> { shortest: 1, longest: 6, parts: each(2, 3) }
  expect Pattern.new(bells(3), "3.1.3.1").compose(conditions, ample) is :impossible
}

test "the calls of the later parts have to leave an item alone too" {
  short = Conditions<Char> { shortest: 1, longest: 39, parts: 2 }
  composition = composed(doubles(), short)
  expect composition.run.length() == 20 and composition.calls == bobs([0, 1])
  expect doubles().compose(Conditions { ..short, unaffected: ['4'] }, ample) is :impossible
}

test "Cambridge Major has a five-part peal with the tenors unaffected, but only of 5,600" {
  peal = Conditions { shortest: 5000, longest: 6000, parts: 5, unaffected: ['7', '8'] }
  composition = composed(pattern_of(:cambridge_major, "bob"), peal)
  expect composition.run.length() == 5600 and composition.part_passes == 35
  expect composition.part_calls.size == 7 and composition.calls.size == 35

  // The five such runs begin at different courses of this one.
  expect [0, 7, 14, 21, 28].any(shift => {
    passes = [6, 13, 16, 23, 24, 31, 34].map(pass => (pass + shift) % 35)
    composition.part_calls == bobs(passes.sorted())
  })

  expect pattern_of(:cambridge_major, "bob").compose(Conditions { ..peal, longest: 5599 }, ample)
    is :impossible
  expect pattern_of(:cambridge_major, "bob").compose(Conditions { ..peal, most_calls: 34 }, ample)
    is :impossible
}

fn refusal(conditions: Conditions<Char>, budget: Int) -> Text {
  _ = doubles().compose(conditions, budget) catch error { return "{error}" }
  "not refused"
}

test "faulty conditions are refused on any budget" {
  budget = each(0, ample)
  expect refusal(Conditions { shortest: 120, longest: 60 }, budget)
    == "the shortest length, 120, is above the longest, 60"
  (shortest, longest) = each((1, 120), (121, 5040))
  expect refusal(Conditions { shortest, longest, parts: 0 }, budget)
    == "the number of parts has to be 1 or more, and not 0"
  expect refusal(Conditions { shortest: 1, longest: 120, most_calls: -1 }, budget)
    == "the most calls has to be 0 or more, and not -1"
  expect refusal(Conditions { shortest: 1, longest: 120, unaffected: ['5', '6'] }, budget)
    == "the pattern doesn't have the unaffected item at index 1"
}
