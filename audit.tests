import ./pattern { Pattern, Variation }
import ./calls { Detour }
import ./notation

// Audits Plain Bob Doubles with bobs on these passes.
fn passes_audit(conditions: Conditions<Int>, bobs: [Int], length: Int, passes: Int) -> Bool {
  calls = bobs.map(pass => Call { pass, name: "bob" })
  doubles = Pattern.new([1, 2, 3, 4, 5], "5.1.5.1.5,125", [
    Variation { name: "bob", at: 9, changes: "145" },
  ])
  changes = notation.parse("5.1.5.1.5,125", 5)
  detours = [Detour { name: "bob", from: 9, to: 10, changes: notation.parse("145", 5) }]
  meets(
    conditions,
    Plan { changes, start: 0, detours, calls },
    doubles.expand(:changes(length), calls),
    passes,
  )
}

test "the audit passes a run that only just meets its conditions, and fails it for any one" {
  bobs = [3, 7, 11]
  tight = Conditions { shortest: 120, longest: 120, parts: 3, most_calls: 3, unaffected: [5, 1] }
  expect passes_audit(tight, bobs, 120, 4)
  expect not passes_audit(tight, bobs, 120, each(-4, 0, 3, 5))
  expect not passes_audit(Conditions { ..tight, shortest: 121, longest: 200 }, bobs, 120, 4)
  expect not passes_audit(Conditions { ..tight, shortest: 1, longest: 119 }, bobs, 120, 4)
  expect not passes_audit(Conditions { ..tight, parts: 2 }, bobs, 120, 6)
  expect not passes_audit(Conditions { ..tight, most_calls: 2 }, bobs, 120, 4)
  expect not passes_audit(Conditions { ..tight, unaffected: [5, 4] }, bobs, 120, 4)
}

test "the audit fails a run that isn't accepted" {
  (length, passes) = each((30, 3), (80, 8))
  expect not passes_audit(Conditions { shortest: 1, longest: 120 }, [], length, passes)
}

// Audits Grandsire Doubles in three parts, from a start that's inside its bob.
fn passes_from_a_start(bobs: [Int], passes: Int) -> Bool {
  calls = bobs.map(pass => Call { pass, name: "bob" })
  bob = Variation { name: "bob", at: 8, changes: "3.1" }
  run = Pattern.new([1, 2, 3, 4, 5], "3,1.5.1.5.1", [bob], 9).expand(:changes(60), calls)
  expect run.verdict() is :accepted
  changes = notation.parse("3,1.5.1.5.1", 5)
  detours = [Detour { name: "bob", from: 8, to: 10, changes: notation.parse("3.1", 5) }]
  wanted = Conditions<Int> { shortest: 1, longest: 120, parts: 3 }
  meets(wanted, Plan { changes, start: 9, detours, calls }, run, passes)
}

test "the audit fails a run whose variations cross the ends of its parts" {
  expect passes_from_a_start([1, 3, 5], 2)
  expect not passes_from_a_start([1, 3, 5], each(1, 3))
  expect not passes_from_a_start([2, 4, 6], 2)
}
