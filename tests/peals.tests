// Composing to order, on methods that are far too large to try in full.
import weave { Composition, Conditions, Pattern }
import ./helpers { ample, composed, numbers, pattern_of }

// Composes, and checks the passes in a part and the unaffected bells too. These checks rely on a
// start of 0, and on every call replacing just the last change of a pass.
fn fully_checked(
  pattern: Pattern<Char>,
  conditions: Conditions<Char>,
  budget: Int = ample,
) -> Composition<Char> {
  found = composed(pattern, conditions, budget)
  run = found.run
  expect conditions.parts * found.part_passes == run.length().ceil_div(pattern.length())
  expect found.part_calls.all(call => call.pass < found.part_passes)

  // A plain pass moves each position the same way, whichever item is in it.
  plain = pattern.expand(:passes(1))
  for bell in conditions.unaffected {
    path = run.path(bell) else panic("it's one of the bells")
    for number in 0..=run.length() - pattern.length() by pattern.length() {
      expect plain.rows[pattern.length()][path[number + pattern.length()]]
        == plain.rows[0][path[number]]
    }
  }

  found
}

test "Plain Bob Major has a quarter peal, even with few calls and the tenors unaffected" {
  quarter = Conditions<Char> { shortest: 1250, longest: 1350 }
  _ = fully_checked(pattern_of(:plain_bob_major), quarter)
  _ = fully_checked(pattern_of(:plain_bob_major), Conditions {
    ..quarter,
    most_calls: 20,
    unaffected: ['7', '8'],
  })
}

test "Plain Bob Major has a five-part peal with the tenors unaffected" {
  _ = fully_checked(pattern_of(:plain_bob_major), Conditions {
    shortest: 5000,
    longest: 5300,
    parts: 5,
    most_calls: 75,
    unaffected: ['7', '8'],
  })
}

test "Plain Bob Triples has a peal of every order, in three, five or six parts" {
  (parts, passes) = each((3, 120), (5, 72), (6, 60))
  expect fully_checked(pattern_of(:plain_bob_triples), Conditions {
    shortest: 5040,
    longest: 5040,
    parts,
  }).part_passes == passes
}

test "a peal in parts is guided home from a start" {
  (pattern, parts) = each(
    (pattern_of(:plain_bob_major, start: 15), 3),
    (pattern_of(:plain_bob_royal, start: 19), 2),
    (pattern_of(:cambridge_maximus, start: 2), 3),
  )

  found = composed(pattern, Conditions { shortest: 5000, longest: 6000, parts })
  expect found.run.length() == parts * found.part_passes * pattern.length()
  expect found.part_calls.all(call => call.pass < found.part_passes)
}

test "everyday peals come in parts from a snap start" {
  _ = composed(pattern_of(:plain_bob_triples, start: 2), Conditions {
    shortest: 5040,
    longest: 5040,
    parts: 6,
  })

  _ = composed(pattern_of(:cambridge_maximus, start: 2), Conditions {
    shortest: 5000,
    longest: 5300,
    parts: 3,
  })
}

test "Cambridge Maximus has a peal, though not of the shortest length" {
  _ = fully_checked(pattern_of(:cambridge_maximus), Conditions {
    shortest: 5000,
    longest: each(5100, Int.max_value()),
  })
}

test "a peal of Cambridge Major that needs only bobs is found with the single declared too" {
  names = each("bob", "bob single", "single bob")
  _ = fully_checked(pattern_of(:cambridge_major, names), Conditions {
    shortest: 5000,
    longest: 5300,
    unaffected: ['7', '8'],
  })
}

test "Cambridge Maximus has no run of 1,296 with only the bob" {
  wanted = Conditions<Char> { shortest: 1296, longest: 1296 }
  expect pattern_of(:cambridge_maximus, "bob").compose(wanted, ample) is :impossible
}

test "Cambridge Maximus has a run of just 1,920" {
  set_time_limit(120s)
  _ = fully_checked(
    pattern_of(:cambridge_maximus),
    Conditions { shortest: 1920, longest: 1920 },
    100_000_000,
  )
}

test "a long run in one part is guided home from the first turn" {
  long = Conditions<Char> { shortest: 100_000, longest: Int.max_value() }
  _ = fully_checked(pattern_of(:cambridge_maximus), long, 3_000_000)
}

test "a run in one part is guided home from a start" {
  quarter = Conditions<Char> { shortest: 1250, longest: 1350 }
  found = composed(pattern_of(:cambridge_maximus, start: 24), quarter, 2_000_000)
  expect found.run.length() == 1296 and found.part_passes == 28 and found.calls.size == 14
}

test "a larger budget composes the same calls" {
  quarter = Conditions<Char> { shortest: 1250, longest: 1350 }
  expect fully_checked(pattern_of(:plain_bob_major), quarter, 1_000_000).calls
    == fully_checked(pattern_of(:plain_bob_major), quarter, Int.max_value()).calls
}

test "a huge range costs no more than the budget" {
  pattern = Pattern.new(numbers(1000), "x.1")
  huge = Conditions<Int> {
    shortest: each(10_000, 1 << 62),
    longest: Int.max_value(),
    parts: each(1, 2, 1 << 40),
  }

  expect pattern.compose(huge, budget: 1000) is :out_of_budget
}
