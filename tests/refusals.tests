// Each kind of refusal, caused for real and read as a user would read it.
import weave { Call, Pattern, Until, Variation }
import ./helpers { Method, bells, pattern_of }

fn pattern_refusal(
  items: [Char],
  changes: Str,
  variations: [Variation] = [],
  start: Int = 0,
) -> Text {
  _ = Pattern.new(items, changes, variations, start) catch error { return "{error}" }
  "not refused"
}

fn run_refusal(until: Until, calls: [Call]) -> Text {
  _ = pattern_of(:plain_bob_minimus).expand(until, calls) catch error { return "{error}" }
  "not refused"
}

test "bad items are explained" {
  expect pattern_refusal([], "x") == "a pattern needs at least one item"
  expect pattern_refusal("abcbb".char_list(), "5") == "item 3 is the same as an earlier one"
}

test "bad notation is explained" {
  (changes, offset, why) = each(
    ("x14,", 4, "a change is missing"),
    ("x1?", 2, "this isn't a position, a cross or a separator"),
    ("x16", 2, "positions run from 1 to the number of items"),
    ("x(0)", 1, "positions run from 1 to the number of items"),
    ("3412", 2, "the positions of a change have to ascend, so a dot may be missing"),
    ("x.13", 2, "this change leaves a position with no neighbor to swap with"),
  )

  sentence = "bad notation at offset {offset} of \"{changes}\": {why}"
  expect pattern_refusal(bells(4), changes) == sentence
  expect pattern_refusal(bells(4), "x14", [Variation { name: "bob", at: 0, changes }]) == sentence
}

test "a bad variation is named, and not the good one beside it" {
  bob = Variation { name: "bob", at: 1, changes: "12" }
  single = Variation { name: "single", at: 1, changes: "1234" }
  expect pattern_refusal(bells(4), "x14", [bob, single, single])
    == "two variations are named \"single\""

  expect pattern_refusal(bells(4), "x14", [bob, Variation { ..single, at: 2 }])
    == "\"single\" has to replace one or more changes, all within the pattern"
}

test "a start outside the pattern is given" {
  start = each(-1, 10, Int.max_value(), Int.min_value())
  expect pattern_refusal(bells(5), Method.plain_bob_doubles.changes, start: start)
    == "the start has to be 0 or more and below the pattern's length, and not {start}"
}

test "a run that can't be made is explained" {
  bob = Call { pass: 1, name: "bob" }
  expect run_refusal(:changes(0), []) == "a run needs at least one change"
  expect run_refusal(:passes(2), [bob, Call { pass: 0, name: "hop" }])
    == "the pattern has no variation named \"hop\""

  expect run_refusal(:passes(2), [bob, Call { pass: 1, name: "single" }])
    == "bob on pass 1 and single on pass 1 replace the same change"

  expect run_refusal(:passes(2), [Call { pass: 2, name: "single" }, bob])
    == "the run never reaches single on pass 2"
}
