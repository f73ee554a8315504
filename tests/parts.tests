// Composing in identical parts, from any start. The peals that take a guide to find are in
// peals.tests.
import weave { Conditions, Pattern, Variation }
import ./helpers { Method, ample, bells, bobs, calls_on, composed, doubles, pattern_of }

test "every order of five bells comes in three parts, with any one working bell unaffected" {
  (bell, passes) = each(('5', [3, 7, 11]), ('2', [1, 5, 9]))
  wanted = Conditions {
    shortest: 101,
    longest: Int.max_value(),
    parts: 3,
    most_calls: 3,
    unaffected: [bell],
  }

  composition = composed(doubles(), wanted)
  expect composition.run.length() == 120 and composition.calls == bobs(passes)
  expect composition.part_passes == 4
  expect composition.part_calls == bobs(passes[..1])

  expect doubles().compose(Conditions { ..wanted, most_calls: 2 }, ample) is :impossible
  expect doubles().compose(Conditions { ..wanted, parts: 2 }, ample) is :impossible
  expect doubles().compose(Conditions { ..wanted, unaffected: ['4', '5'] }, ample) is :impossible
}

test "every order of five bells comes in three parts from a start" {
  (start, bell, passes) = each((2, '4', [3, 7, 11]), (9, '5', [0, 4, 8]))
  wanted = Conditions { shortest: 120, longest: 120, parts: 3, unaffected: [bell] }
  found = composed(doubles(start), wanted)
  expect found.calls == bobs(passes)
  expect found.part_passes == 4 and found.part_calls == bobs(passes[..1])
}

test "a part may have no calls, but has a whole number of laps" {
  plain = Conditions<Char> { shortest: 1, longest: 120, most_calls: 0 }
  (parts, part_passes) = each((1, 4), (2, 2), (4, 1))
  composition = composed(doubles(), Conditions { ..plain, parts })
  expect composition.run.length() == 40 and composition.part_passes == part_passes
  expect composition.calls.is_empty() and composition.part_calls.is_empty()
  expect doubles().compose(Conditions { ..plain, parts: each(3, 8, Int.max_value()) }, ample)
    is :impossible
}

test "a part goes from the start round to the start, a whole number of times" {
  plain = Conditions<Char> { shortest: 1, longest: 120, most_calls: 0 }
  (parts, part_passes) = each((2, 2), (4, 1))
  found = composed(doubles(start: 9), Conditions { ..plain, parts })
  expect found.run.length() == 40 and found.part_passes == part_passes
  expect doubles(start: 9).compose(Conditions { ..plain, parts: each(3, 5, 8) }, ample)
    is :impossible
}

test "a run in parts can't end partway through a pass" {
  conditions = Conditions<Char> { shortest: 1, longest: 6, parts: each(2, 3) }
  expect Pattern.new(bells(3), "3.1.3.1").compose(conditions, ample) is :impossible
}

test "stretches of 21 and 30 changes aren't identical parts" {
  wanted = Conditions<Char> { shortest: 41, longest: 59, parts: 2 }
  expect doubles(start: 9).compose(wanted, ample) is :impossible
  expect doubles(start: 9).compose(Conditions { ..wanted, longest: 41 }, 0) is :impossible
}

test "a range with no length that the parts can have is impossible on any budget" {
  (shortest, longest, parts) = each(
    (51, 51, 2),
    (1, 10, 11),
    (121, Int.max_value(), 1),
    (Int.min_value(), Int.min_value(), 1),
    (Int.min_value(), Int.max_value(), Int.max_value()),
  )

  expect doubles(start: 9).compose(Conditions { shortest, longest, parts }, 0) is :impossible
}

test "the calls of the later parts have to leave an item alone too" {
  short = Conditions<Char> { shortest: 1, longest: 39, parts: 2 }
  composition = composed(doubles(), short)
  expect composition.run.length() == 20 and composition.calls == bobs([0, 1])
  expect doubles().compose(Conditions { ..short, unaffected: ['4'] }, ample) is :impossible
}

test "the first part's last call may be on the pass that it shares with the second" {
  bob = Variation { name: "bob", at: 0, changes: "145" }
  pattern = Pattern.new(bells(5), "125.5.1.5.1.5.1.5.1.5", [bob], start: 1)
  found = composed(pattern, Conditions { shortest: 120, longest: 120, parts: 3, unaffected: ['5'] })
  expect found.calls == bobs([4, 8, 12])
  expect found.part_passes == 4 and found.part_calls == bobs([4])
}

test "a variation may cross the start's point inside a part, but not at its end" {
  pattern = pattern_of(:grandsire_doubles, "bob", start: 9)
  expect pattern.expand(:changes(60), bobs([2, 4, 6])).verdict() is :accepted
  found = composed(pattern, Conditions { shortest: 31, longest: 120, parts: 3 })
  expect found.run.length() == 60 and found.calls == bobs([1, 3, 5])
  expect found.part_passes == 2 and found.part_calls == bobs([1])

  expect pattern.expand(:changes(20), bobs([1, 2])).verdict() is :accepted
  expect pattern.compose(Conditions { shortest: 20, longest: 20, parts: 2 }, ample) is :impossible
}

test "a part's passes may be shortened by a variation" {
  shortcut = Variation { name: "shortcut", at: 2, changes: "14", replaces: 10 }
  pattern = Pattern.new(bells(6), Method.plain_bob_minor.changes, [shortcut], start: 1)
  (parts, part_passes) = each((2, 3), (3, 2), (6, 1))
  wanted = Conditions<Char> { shortest: 1, longest: 59, parts }
  found = composed(pattern, wanted)
  expect found.run.length() == 18 and found.part_passes == part_passes
  expect found.calls == calls_on("shortcut", [0, 1, 2, 3, 4, 5])
  expect pattern.compose(Conditions { ..wanted, parts: 4 }, ample) is :impossible
}

// This tries every pattern of five changes on four items.
test "with no variations, compose finds parts just when some number of laps makes them" {
  (start, parts) = (each(1..5), each(2..=4))
  for number in 0..1024 {
    changes = List.filled_by(5, at => ["x", "14", "12", "34"][(number >> (2 * at)) % 4]).join(".")
    pattern = Pattern.new(bells(4), changes, start: start)
    answer = pattern.compose(Conditions { shortest: 1, longest: 24, parts }, ample)
    expect if [1, 2].any(
      laps => pattern.expand(:changes(parts * laps * 5)).verdict() is :accepted
    ) {
      answer is :found(_)
    } else {
      answer is :impossible
    }
  }
}

test "Cambridge Major has a five-part peal with the tenors unaffected, but only of 5,600" {
  peal = Conditions { shortest: 5000, longest: 6000, parts: 5, unaffected: ['7', '8'] }
  composition = composed(pattern_of(:cambridge_major, "bob"), peal)
  expect composition.run.length() == 5600 and composition.part_passes == 35
  expect composition.part_calls.size == 7 and composition.calls.size == 35

  // The five such runs begin at different courses of this one.
  expect [0, 7, 14, 21, 28].any(shift => {
    passes = [6, 13, 16, 23, 24, 31, 34].map(pass => (pass + shift) % 35)
    composition.part_calls == bobs(passes.sorted())
  })

  expect pattern_of(:cambridge_major, "bob").compose(Conditions { ..peal, longest: 5599 }, ample)
    is :impossible
  expect pattern_of(:cambridge_major, "bob").compose(Conditions { ..peal, most_calls: 34 }, ample)
    is :impossible
}

test "Cambridge Major comes in two to seven parts from a snap start" {
  wanted = Conditions<Char> { shortest: 1, longest: Int.max_value(), parts: each(2..=7) }
  found = composed(pattern_of(:cambridge_major, start: 2), wanted)
  expect found.run.length() == wanted.parts * found.part_passes * 32
}
