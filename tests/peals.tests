// Composing to order, on methods that are far too large to try in full.
import weave { Call, Composition, Conditions, Pattern }
import ./helpers { cambridge_major, cambridge_maximus, plain_bob, triples }

const ample = 50_000_000

// Returns the composition, once it's been checked against the conditions. Every call in these
// methods replaces just the last change of a pass.
fn composed(
  pattern: Pattern<Char>,
  conditions: Conditions<Char>,
  budget: Int = ample,
) -> Composition<Char> {
  :found(found) = pattern.compose(conditions, budget) else panic("nothing was found")
  run = pattern.expand(:changes(found.run.length()), found.calls)
  expect run.rows == found.run.rows and run.verdict() is :accepted
  expect conditions.shortest <= run.length() <= conditions.longest
  expect found.calls.size <= (conditions.most_calls else Int.max_value())
  expect conditions.parts * found.part_passes == run.length().ceil_div(pattern.length())
  expect found.calls.map(call => Call { ..call, pass: call.pass % found.part_passes })
    == List.filled(conditions.parts, found.part_calls).flat_map(calls => copy calls)

  // A plain pass moves each position the same way, whichever item is in it.
  plain = pattern.expand(:passes(1))
  for bell in conditions.unaffected {
    path = run.path(bell) else panic("it's one of the bells")
    for start in 0..=run.length() - pattern.length() by pattern.length() {
      expect plain.rows[pattern.length()][path[start + pattern.length()]]
        == plain.rows[0][path[start]]
    }
  }

  found
}

test "Plain Bob Major has a quarter peal, even with few calls and the tenors unaffected" {
  quarter = Conditions<Char> { shortest: 1250, longest: 1350 }
  _ = composed(plain_bob(8), quarter)
  _ = composed(plain_bob(8), Conditions { ..quarter, most_calls: 20, unaffected: ['7', '8'] })
}

test "Plain Bob Major has a five-part peal with the tenors unaffected" {
  _ = composed(plain_bob(8), Conditions {
    shortest: 5000,
    longest: 5300,
    parts: 5,
    most_calls: 75,
    unaffected: ['7', '8'],
  })
}

test "Plain Bob Triples has a peal of every order, in three, five or six parts" {
  (parts, passes) = each((3, 120), (5, 72), (6, 60))
  expect composed(triples(), Conditions { shortest: 5040, longest: 5040, parts }).part_passes
    == passes
}

test "Cambridge Maximus has a peal, though not of the shortest length" {
  _ = composed(cambridge_maximus(), Conditions {
    shortest: 5000,
    longest: each(5100, Int.max_value()),
  })
}

test "a peal of Cambridge Major that needs only bobs is found with the single declared too" {
  calls = each("bob", "bob single", "single bob").words().list()
  _ = composed(cambridge_major(calls), Conditions {
    shortest: 5000,
    longest: 5300,
    unaffected: ['7', '8'],
  })
}

test "Cambridge Maximus has no run of 1,296 with only the bob" {
  wanted = Conditions<Char> { shortest: 1296, longest: 1296 }
  expect cambridge_maximus(calls: ["bob"]).compose(wanted, ample) is :impossible
}

test "Cambridge Maximus has a run of just 1,920" {
  set_time_limit(120s)
  _ = composed(cambridge_maximus(), Conditions { shortest: 1920, longest: 1920 }, 100_000_000)
}

test "a long run in one part is guided home from the first turn" {
  long = Conditions<Char> { shortest: 100_000, longest: Int.max_value() }
  _ = composed(cambridge_maximus(), long, 3_000_000)
}

test "a larger budget composes the same calls" {
  quarter = Conditions<Char> { shortest: 1250, longest: 1350 }
  expect composed(plain_bob(8), quarter, 1_000_000).calls
    == composed(plain_bob(8), quarter, Int.max_value()).calls
}

test "a huge range costs no more than the budget" {
  pattern = Pattern.new(List.filled_by(1000, item => item), "x.1")
  huge = Conditions<Int> {
    shortest: each(10_000, 1 << 62),
    longest: Int.max_value(),
    parts: each(1, 2, 1 << 40),
  }

  expect pattern.compose(huge, budget: 1000) is :out_of_budget
}
