import ./samples
import ./tests/helpers { bobs, doubles, pattern_of }

// Audits Plain Bob Doubles with bobs on these passes.
fn passes_audit(conditions: Conditions<Char>, called_on: [Int], length: Int, laps: Int) -> Bool {
  calls = bobs(called_on)
  sample = samples.of_method(:plain_bob_doubles, "bob")
  meets(conditions, sample.plan(0, calls), doubles().expand(:changes(length), calls), laps)
}

test "the audit passes a run that only just meets its conditions, and fails it for any one" {
  called_on = [3, 7, 11]
  tight = Conditions {
    shortest: 120,
    longest: 120,
    parts: 3,
    most_calls: 3,
    unaffected: ['5', '1'],
  }

  expect passes_audit(tight, called_on, 120, 4)
  expect not passes_audit(tight, called_on, 120, each(-4, 0, 3, 5))
  expect not passes_audit(Conditions { ..tight, shortest: 121, longest: 200 }, called_on, 120, 4)
  expect not passes_audit(Conditions { ..tight, shortest: 1, longest: 119 }, called_on, 120, 4)
  expect not passes_audit(Conditions { ..tight, parts: 2 }, called_on, 120, 6)
  expect not passes_audit(Conditions { ..tight, most_calls: 2 }, called_on, 120, 4)
  expect not passes_audit(Conditions { ..tight, unaffected: ['5', '4'] }, called_on, 120, 4)
}

test "the audit fails a run that isn't accepted" {
  (length, laps) = each((30, 3), (80, 8))
  expect not passes_audit(Conditions { shortest: 1, longest: 120 }, [], length, laps)
}

// Audits Grandsire Doubles in three parts, from a start that's inside its bob.
fn passes_from_a_start(called_on: [Int], laps: Int) -> Bool {
  calls = bobs(called_on)
  run = pattern_of(:grandsire_doubles, "bob", start: 9).expand(:changes(60), calls)
  expect run.verdict() is :accepted
  sample = samples.of_method(:grandsire_doubles, "bob")
  wanted = Conditions<Char> { shortest: 1, longest: 120, parts: 3 }
  meets(wanted, sample.plan(9, calls), run, laps)
}

test "the audit fails a run whose variations cross the ends of its parts" {
  expect passes_from_a_start([1, 3, 5], 2)
  expect not passes_from_a_start([1, 3, 5], each(1, 3))
  expect not passes_from_a_start([2, 4, 6], 2)
}
