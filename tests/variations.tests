import weave { Call, Pattern, Variation }
import ./helpers { bells, bobs, doubles, pattern_of, spelled }

fn call(pass: Int, name: Str) -> Call { Call { pass, name } }

test "three bobs ring all 120 orders of Plain Bob Doubles" {
  run = doubles().expand(:home_within(1000), bobs([11, 3, 7]))
  expect run.length() == 120 and run.verdict() == :accepted
  expect spelled(run.rows[40]) == "14235"
}

test "a variation can replace several changes" {
  pattern = pattern_of(:grandsire_doubles)
  expect spelled(pattern.expand(:passes(1), [call(0, "bob")]).rows[10]) == "14523"
  expect spelled(pattern.expand(:passes(1), [call(0, "single")]).rows[10]) == "15423"
}

// The pattern is x.14.12.34, and these overlap in some pairs and not in others.
fn with_many_marks(start: Int = 0) -> Pattern<Char> {
  Pattern.new(
    bells(4),
    "x.14.12.34",
    [
      Variation { name: "short", at: 0, changes: "12", replaces: 2 },
      Variation { name: "middle", at: 1, changes: "34.x" },
      Variation { name: "long", at: 2, changes: "14.x.14", replaces: 1 },
      Variation { name: "end", at: 3, changes: "x" },
    ],
    start,
  )
}

// Each way to call one pass, and its changes written out by hand.
table Calling  | names: Str       | changes: Str {
  plain        | ""               | "x.14.12.34"
  short        | "short"          | "12.12.34"
  middle       | "middle"         | "x.34.x.34"
  long         | "long"           | "x.14.14.x.14.34"
  middle_end   | "end middle"     | "x.34.x.x"
  all_that_fit | "long end short" | "12.14.x.14.x"
}

test "calling variations is the same as writing their changes out" (
  first: Calling,
  rest: List<Calling>,
) {
  passes = [first] + rest
  var calls = List<Call>()
  for pass, calling in reverse passes {
    for name in calling.names.words() { calls.push(call(pass, name)) }
  }

  written_out = Pattern.new(bells(4), passes.map(calling => calling.changes).join("."))
  run = with_many_marks().expand(:passes(passes.size), calls)
  expect run.rows == written_out.expand(:passes(1)).rows
}

test "a start leaves out just the changes before it, and refuses the calls there" (
  rest: List<Calling>,
) {
  (start, names, changes, too_early) = each(
    (1, "", "14.12.34", "short"),
    (1, "middle end", "34.x.x", "short"),
    (2, "long", "14.x.14.34", "middle"),
    (3, "", "34", "long"),
    (3, "end", "x", "short"),
  )

  var calls = names.words().map(name => call(0, name))
  for index, calling in rest {
    for name in calling.names.words() { calls.push(call(index + 1, name)) }
  }

  written_out = Pattern.new(bells(4), changes + rest.map(calling => "." + calling.changes).join(""))
  pattern = with_many_marks(start)
  expect pattern.expand(:passes(1 + rest.size), calls).rows == written_out.expand(:passes(1)).rows
  expect pattern.expand(:passes(1 + rest.size), calls + [call(0, too_early)]) fails :bad_call(
    :not_reached(call(0, too_early))
  )
}

test "variations don't add to a pattern's length" { expect with_many_marks().length() == 4 }

test "a run can end inside a variation" {
  expect with_many_marks().expand(:changes(3), [call(0, "long")]).length() == 3
}

test "calls that replace the same change are refused" {
  (first, second) = each(("short", "middle"), ("middle", "long"), ("end", "end"))
  expect with_many_marks().expand(:passes(2), [call(1, second), call(1, first)]) fails :bad_call(
    :overlap(call(1, first), call(1, second))
  )
}

test "a call that's never made isn't ignored" {
  pattern = pattern_of(:plain_bob_minor)
  late = call(each(-1, 2, Int.max_value()), "bob")
  expect pattern.expand(:passes(2), [call(0, "bob"), late]) fails :bad_call(:not_reached(late))
  expect pattern.expand(:changes(11), [call(0, "bob")]) fails :bad_call(:not_reached(_))
  expect pattern.expand(:passes(2), [call(0, "Bob")]) fails :bad_call(:unknown_variation(_))
}

test "a variation has to lie within the pattern" {
  (at, replaces) = each(
    (-1, 1),
    (4, 1),
    (3, 2),
    (0, 0),
    (2, -1),
    (Int.max_value(), 1),
    (1, Int.max_value()),
    (Int.min_value(), 1),
  )

  variation = Variation { name: "bob", at, changes: "12", replaces }
  expect Pattern.new(bells(4), "x14x14", [variation]) fails :misplaced_variation("bob")
}

test "a variation needs good notation and a name of its own" {
  bob = Variation { name: "bob", at: 1, changes: "12" }
  expect Pattern.new(bells(4), "x14", [bob, bob]) fails :duplicate_variation("bob")
  expect Pattern.new(bells(4), "x14", [Variation { ..bob, changes: "" }]) fails :bad_notation(_)
}
