// Runs that begin partway through the pattern.
import weave { Call, Conditions, Pattern }
import ./helpers { ample, bells, bobs, composed, doubles, numbers, pattern_of, spelled }

test "a run begins with the change at the start, and pass 0 is the rest of the pattern" {
  pattern = Pattern.new(bells(3), "3.1", start: 1)
  run = pattern.expand(:home_within(100))
  expect run.rows.map(spelled).join(" ") == "123 132 312 321 231 213 123"
  expect run.verdict() == :accepted and run.path('1') == [0, 0, 1, 2, 2, 1, 0]
  expect pattern.expand(:passes(1)).length() == 1 and pattern.expand(:passes(2)).length() == 3
  expect pattern.length() == 2
}

test "a variation at the start can be called on pass 0, and keeps its point on later passes" {
  pattern = doubles(start: 9)
  expect pattern.expand(:passes(1)).rows.map(spelled) == ["12345", "12435"]
  expect pattern.expand(:passes(1), bobs([0])).rows.map(spelled) == ["12345", "13245"]
  run = pattern.expand(:passes(2), bobs([1]))
  expect run.length() == 11 and spelled(run.rows[11]) == "12453"
  expect pattern.expand(:home_within(100)).length() == 40
}

test "a variation before the start can't be called on pass 0, even if it would end after it" {
  from_the_bob = pattern_of(:grandsire_doubles, start: 8).expand(:passes(2), bobs([0]))
  expect from_the_bob.length() == 12 and spelled(from_the_bob.rows[12]) == "23514"

  pattern = pattern_of(:grandsire_doubles, start: 9)
  expect pattern.expand(
    each(:passes(2), :changes(1), :home_within(100)),
    bobs([0]),
  ) fails :bad_call(:not_reached(Call { pass: 0, name: "bob" }))

  run = pattern.expand(:passes(2), bobs([1]))
  expect run.length() == 11 and spelled(run.rows[11]) == "15432"
}

test "a start has to be one of the pattern's points" {
  start = each(-1, 10, Int.max_value())
  expect doubles(start) fails :misplaced_start(start)
}

test "a start of 0 finds the calls that no start does" {
  expect doubles(start: 0).search(120, ample) is :found(found) and found.calls == bobs([3, 7, 11])
}

test "a search begins at the start, and numbers its passes from there" {
  expect doubles(start: each(0, 8)).search(51, ample) is :impossible
  :found(found) = doubles(start: 9).search(51, ample) else panic("nothing was found")
  expect found.calls == bobs([0, 3]) or found.calls == bobs([2, 5])
  expect doubles(start: 9).search(50, ample) is :impossible
}

test "a snap start gives lengths that Cambridge can't have from its first change" {
  expect pattern_of(:cambridge_major, start: 0).search(1278, ample) is :impossible
  expect pattern_of(:cambridge_major, start: 2).search(1278, ample) is :found(_)
  expect pattern_of(:cambridge_major, start: 2).search(5022, ample) is :found(_)
  expect pattern_of(:cambridge_maximus, start: 2).search(5038, ample) is :found(_)
}

test "compose begins at the start, and counts pass 0 as a pass" {
  wanted = Conditions { shortest: 41, longest: 59, unaffected: ['1'] }
  found = composed(doubles(start: 9), wanted)
  expect found.run.length() == 51 and found.part_passes == 6
  expect found.calls == bobs([0, 3]) or found.calls == bobs([2, 5])
  expect doubles(start: 9).compose(Conditions { ..wanted, most_calls: 1 }, ample) is :impossible

  plain = Conditions<Char> { shortest: 1, longest: 120, most_calls: 0 }
  course = composed(doubles(start: 9), plain)
  expect course.run.length() == 40 and course.part_passes == 5
}

test "a peal of Cambridge is composed from a snap start" {
  expect pattern_of(:cambridge_major, start: 2)
      .compose(Conditions { shortest: 5000, longest: 5023 }, ample)
    is :found(_)
  expect pattern_of(:cambridge_maximus, start: 2)
      .compose(Conditions { shortest: 5000, longest: 5039 }, ample)
    is :found(_)
}

test "a start doesn't overflow the largest lengths" {
  pattern = Pattern.new(numbers(1000), "x.1", start: 1)
  largest = Int.max_value()
  (shortest, parts) = each((10_000, 1), (10_000, 2), (largest, 1), (largest - 1, 2), (largest, 7))
  huge = Conditions<Int> { shortest, longest: largest, parts }
  expect pattern.compose(huge, budget: 1000) is :out_of_budget
  expect pattern.compose(Conditions { ..huge, shortest: largest, parts: 2 }, 0) is :impossible
}
