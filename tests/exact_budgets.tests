// The least budgets that some questions take today. They show whether a change to either search
// alters what it tries, or in what order. They aren't promises, so one that's meant to may change
// them.
import weave { Call, Composition, Conditions, Pattern, Variation }
import ./helpers { bells, bobs, composed, pattern_of }

// Returns what's composed on this budget, which has to be the least that's enough.
fn composed_on_just(
  budget: Int,
  pattern: Pattern<Char>,
  wanted: Conditions<Char>,
) -> Composition<Char> {
  expect pattern.compose(wanted, budget - 1) is :out_of_budget
  composed(pattern, wanted, budget)
}

test "every order of Cambridge Minor, by search and by compose" {
  pattern = pattern_of(:cambridge_minor, "bob")
  calls = bobs([2, 4, 8, 10, 13, 16, 17, 19, 21, 22, 25, 27])
  expect pattern.search(720, 6826) is :found(solution) and solution.calls == calls
  expect pattern.search(720, 6825) is :out_of_budget
  expect composed_on_just(13_289, pattern, Conditions { shortest: 720, longest: 720 }).calls
    == calls
}

test "Cambridge Major in two parts from a start, which the bob alone gives" {
  wanted = Conditions { shortest: 1250, longest: 1350, parts: 2, unaffected: ['7', '8'] }
  found = composed_on_just(3065, pattern_of(:cambridge_major, start: 2), wanted)
  expect found.run.length() == 1344 and found.part_passes == 21
  expect found.part_calls == bobs([6, 13, 16, 19, 20])
}

test "Stedman Triples in three parts, with four variations at two points" {
  stedman = Pattern.new(bells(7), "3.1.7.3.1.3,1", [
    Variation { name: "bob1", at: 2, changes: "5" },
    Variation { name: "bob2", at: 8, changes: "5" },
    Variation { name: "single1", at: 2, changes: "567" },
    Variation { name: "single2", at: 8, changes: "567" },
  ])

  found = composed_on_just(46_197, stedman, Conditions { shortest: 1250, longest: 1300, parts: 3 })
  expect found.run.length() == 1260 and found.part_passes == 35
  expect found.part_calls == [
    Call { pass: 6, name: "bob2" },
    Call { pass: 13, name: "bob2" },
    Call { pass: 20, name: "single2" },
    Call { pass: 27, name: "bob2" },
    Call { pass: 32, name: "bob1" },
    Call { pass: 34, name: "single2" },
  ]
}
