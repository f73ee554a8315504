import weave { Pattern }
import ./helpers { Method, bells, spelled }

test "Plain Bob Minimus rings all 24 orders of four bells" {
  run = Pattern.new(bells(4), Method.plain_bob_minimus.changes).expand(:home_within(100))
  expect run.verdict() == :accepted
  expect run.rows.map(spelled).join(" ")
    == "1234 2143 2413 4231 4321 3412 3142 1324 "
      + "1342 3124 3214 2341 2431 4213 4123 1432 1423 4132 4312 3421 3241 2314 2134 1243 1234"
}

test "well-known methods have their known first lead heads and lengths" {
  (count, changes, lead_head, length) = each(
    (5, Method.plain_bob_doubles.changes, "13524", 40),
    (5, Method.grandsire_doubles.changes, "12534", 30),
    (5, "3.1.5.3.1.3,1", "53412", 60),
    (6, "x3x4x2x3x4x5,2", "156342", 120),
    (8, "x58x14.58x58.36.14x14.58x14x18,18", "14263857", 224),
    (12, Method.plain_bob_maximus.changes, "13527496E8T0", 264),
  )

  pattern = Pattern.new(bells(count), changes)
  run = pattern.expand(:home_within(1000))
  expect spelled(run.rows[pattern.length()]) == lead_head
  expect run.length() == length and run.verdict() == :accepted
}

test "a run ends where it's told to" {
  pattern = Pattern.new(["red", "gold", "blue"], "3.1")
  expect pattern.expand(:changes(3)).rows[3] == ["blue", "gold", "red"]
  expect pattern.expand(:changes(7)).length() == 7
  expect pattern.expand(:passes(4)).length() == 8
  expect pattern.expand(:home_within(6)).verdict() == :accepted
  expect pattern.expand(:home_within(5)).verdict() == :not_home(5)
}

test "a run can come home partway through the pattern" {
  expect Pattern.new([1, 2], "x.x.12").expand(:home_within(Int.max_value())).length() == 2
}

test "a run can come home after one change" {
  run = Pattern.new([1, 2], "12.x").expand(:home_within(100))
  expect run.length() == 1 and run.verdict() == :accepted
}

test "a run that's to stop at home is a longer one, cut at its first return" (
  first: u8,
  rest: List<u8>,
  extra: u8,
) {
  changes = ([first] + rest).map(pick => ["1", "3", "123"][pick % 3]).join(".")
  pattern = Pattern.new(bells(3), changes)
  limit = 1 + Int(extra)
  rows = pattern.expand(:changes(limit)).rows
  length = 1 + (rows[1..].find(bells(3)) else (limit - 1))
  expect pattern.expand(:home_within(limit)).rows == rows[..=length]
}

test "a run of no changes is refused" {
  count = each(0, -1, Int.min_value())
  pattern = Pattern.new([1, 2], "x")
  expect pattern.expand(each(:changes(count), :passes(count), :home_within(count))) fails :too_short
}

test "items that are missing or can't be told apart are refused" {
  expect Pattern.new(bells(0), "x") fails :no_items
  expect Pattern.new(["a", "b", "a", "c"], "x") fails :duplicate_item(2)
}
