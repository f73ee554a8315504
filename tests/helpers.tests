// The items, the ringers' methods and the checks that the tests share.
import weave { Call, Composition, Conditions, Pattern, Variation }

// A budget that's more than enough for any question that's given it.
pub const ample = 50_000_000

pub fn bells(count: Size) -> List<Char> { "1234567890ET"[..count].char_list() }

// The numbers below this one, from 0.
pub fn numbers(count: Size) -> List<Int> { List.filled_by(count, number => number) }

pub fn spelled(row: [Char]) -> Text { row.map(bell => "{bell}").join("") }

pub fn calls_on(name: Str, passes: [Int]) -> List<Call> { passes.map(pass => Call { pass, name }) }

pub fn bobs(passes: [Int]) -> List<Call> { calls_on("bob", passes) }

pub fn in_order(calls: [Call]) -> List<Call> { calls.sorted_by(call => call.pass) }

// A method's bob and its single both begin at the change `at`, and end the pass.
pub table Method    | width: Size | changes: Str                                    | at: Int | bob: Str | single: Str {
  plain_bob_minimus | 4           | "x14x14,12"                                     | 7       | "14"     | "1234"
  plain_bob_doubles | 5           | "5.1.5.1.5,125"                                 | 9       | "145"    | "123"
  plain_bob_minor   | 6           | "x16x16x16,12"                                  | 11      | "14"     | "1234"
  plain_bob_triples | 7           | "7.1.7.1.7.1.7,127"                             | 13      | "147"    | "12347"
  plain_bob_major   | 8           | "x18x18x18x18,12"                               | 15      | "14"     | "1234"
  plain_bob_royal   | 10          | "x10x10x10x10x10,12"                            | 19      | "14"     | "1234"
  plain_bob_maximus | 12          | "x1Tx1Tx1Tx1Tx1Tx1T,12"                         | 23      | "14"     | "1234"
  grandsire_doubles | 5           | "3,1.5.1.5.1"                                   | 8       | "3.1"    | "3.123"
  grandsire_triples | 7           | "3,1.7.1.7.1.7.1"                               | 12      | "3.1"    | "3.123"
  grandsire_caters  | 9           | "3,1.9.1.9.1.9.1.9.1"                           | 16      | "3.1"    | "3.123"
  cambridge_minor   | 6           | "x36x14x12x36x14x56,12"                         | 23      | "14"     | "1234"
  cambridge_major   | 8           | "x38x14x1258x36x14x58x16x78,12"                 | 31      | "14"     | "1234"
  cambridge_maximus | 12          | "x3Tx14x125Tx36x147Tx58x169Tx70x18x9Tx10xET,12" | 47      | "14"     | "1234"
}

pub fn Method.variation(self, name: Str) -> Str {
  if name == "bob" { @bob } else { @single }
}

// The method, with the variations that these words name, declared in that order.
pub fn pattern_of(method: Method, names: Str = "bob single", start: Int = 0) -> Pattern<Char> {
  variations =
    names.words().map(name => Variation { name, at: method.at, changes: method.variation(name) })
  Pattern.new(bells(method.width), method.changes, variations, start)
}

// Most of the small examples are Plain Bob Doubles, with only its bob.
pub fn doubles(start: Int = 0) -> Pattern<Char> { pattern_of(:plain_bob_doubles, "bob", start) }

// Returns what compose finds, once its run, its range, its most calls and its parts' calls have
// been checked.
pub fn composed(
  pattern: Pattern<Char>,
  conditions: Conditions<Char>,
  budget: Int = ample,
) -> Composition<Char> {
  :found(found) = pattern.compose(conditions, budget) else panic("nothing was found")
  run = pattern.expand(:changes(found.run.length()), found.calls)
  expect run.rows == found.run.rows and run.verdict() is :accepted
  expect conditions.shortest <= run.length() <= conditions.longest
  expect found.calls.size <= (conditions.most_calls else Int.max_value())
  expect found.calls == numbers(conditions.parts).flat_map(part => {
    found.part_calls.map(call => Call { ..call, pass: call.pass + part * found.part_passes })
  })

  found
}
