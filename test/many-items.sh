#!/bin/sh
# Composing on many items takes the time of its rows, however many items a call affects. Each check
# compares two CPU times from one process, so it doesn't depend on the machine's speed or load.
. test/common/new-project.sh

cat >src/main.stet <<'END'
import unix
import local/weave { ConditionError, Conditions, Pattern, Variation }

fn lights(count: Size, changes: Str, at: Int, variation: Str) -> Pattern<Int> {
  items = List<Int>.filled_by(count, item => item)
  Pattern.new(items, changes, [Variation { name: "v", at, changes: variation }])
}

fn nanoseconds(work: fn() fails ConditionError) -> Int {
  before = unix.Process.read_clock(:thread)
  work()
  unix.Process.read_clock(:thread) - before
}

// The two take turns, and the best time of each counts, since noise only ever adds to a time.
fn compare(
  name: Str,
  most_times: Int,
  easy: fn() fails ConditionError,
  hard: fn() fails ConditionError,
) -> Bool {
  var easy_time = Int.max_value(), hard_time = Int.max_value()
  for _ in 0..3 {
    easy_time = min(easy_time, nanoseconds(easy))
    hard_time = min(hard_time, nanoseconds(hard))
  }

  is_fast = hard_time <= most_times * easy_time
  ratio = (F64(hard_time) / F64(easy_time)).to_fixed(1)
  Console.print("{if is_fast { "ok" } else { "TOO SLOW" }}: {name}: {ratio} times as long")
  is_fast
}

fn rule_out(chase: Pattern<Int>) {
  wanted = Conditions<Int> { shortest: 1001, longest: 2000, most_calls: 1 }
  if chase.compose(wanted, 50_000_000) is not :impossible { panic("it should be impossible") }
}

// At 0 the variation affects two lights, and at 1 nearly all of them.
fn is_fast_wherever_the_variation_is() -> Bool {
  (few, most) = (lights(500, "x.1", 0, "12"), lights(500, "x.1", 1, "12"))
  compare("the variation at 1", 2, () => rule_out(few), () => rule_out(most))
}

// The yardstick is a search that spends the same budget on rows of the same width.
fn is_as_fast_as_its_rows(
  name: Str,
  pattern: Pattern<Int>,
  wanted: Conditions<Int>,
  budget: Int,
) -> Bool {
  width = pattern.items.size
  chase = lights(width, "x.1", 1, "12")
  compare(
    name,
    4,
    () => if chase.search(3 * width, budget) is not :out_of_budget { panic("it should run out") },
    () => { _ = pattern.compose(wanted, budget) },
  )
}

// Tries each kind of condition, with calls that affect a few lights, half of them or nearly all.
fn is_fast_with_any_conditions() -> Bool {
  ranged = Conditions<Int> { shortest: 2001, longest: 3000 }
  kinds = [
    ("a range", ranged),
    ("one length", Conditions { ..ranged, shortest: ranged.longest }),
    ("few calls", Conditions { ..ranged, most_calls: 3 }),
    ("parts", Conditions { ..ranged, parts: 3 }),
    ("an unaffected light", Conditions { ..ranged, parts: 3, unaffected: [0] }),
  ]

  var is_fast = true
  for variation in ["123(1000)", "12(501)", "12"] {
    pattern = lights(1000, "x.1", 1, variation)
    for (kind, wanted) in kinds {
      name = "{variation} with {kind}"
      if not is_as_fast_as_its_rows(name, pattern, wanted, 40_000) { is_fast = false }
    }
  }

  is_fast
}

// This run needs a call on every pass, and each is checked for leaving half of the lights alone.
fn checks_many_calls_quickly() -> Bool {
  pattern = lights(2000, "x.x", 1, "1(1000)")
  wanted = Conditions { shortest: 2000, longest: 2000, unaffected: pattern.items[1000..] }
  if pattern.compose(wanted, 5000) is not :found(_) { panic("it should be found") }
  is_as_fast_as_its_rows("many unaffected lights", pattern, wanted, 5000)
}

fn main() -> u8 {
  checks = [
    is_fast_wherever_the_variation_is(),
    is_fast_with_any_conditions(),
    checks_many_calls_quickly(),
  ]

  if checks.has(false) { 1 } else { 0 }
}
END

stet build
tmp/main
