import weave { Call, Pattern, Variation }
import ./helpers { bells, pattern_of }

test "the search finds every order of five and of six bells" {
  (pattern, length) =
    each((pattern_of(:grandsire_doubles), 120), (pattern_of(:plain_bob_minor), 720))
  :found(solution) = pattern.search(length, budget: 1_000_000) else panic("nothing was found")
  expect Set.of(solution.run.rows).size == length
  expect pattern.expand(:home_within(1000), solution.calls).rows == solution.run.rows
}

test "the search recovers from a bad beginning" {
  (pattern, length) = each(
    (pattern_of(:plain_bob_major), 1264),
    (pattern_of(:plain_bob_major), 5040),
    (pattern_of(:grandsire_caters), 1259),
  )
  expect pattern.search(length, budget: 1_000_000) is :found(_)
}

test "the search finds its way home among the many orders of ten and twelve bells" {
  expect pattern_of(:plain_bob_royal).search(5040, budget: 1_000_000) is :found(_)
  expect pattern_of(:plain_bob_maximus).search(1320, budget: 100_000) is :found(_)
}

test "a larger budget finds the same calls" {
  :found(first) =
    pattern_of(:plain_bob_major).search(1264, budget: 1_000_000) else panic("nothing was found")
  expect pattern_of(:plain_bob_major).search(1264, budget: Int.max_value()) is :found(again)
    and again.calls == first.calls
}

test "no calls are made if the pattern alone will do" {
  expect pattern_of(:plain_bob_minor).search(60, budget: 1000) is :found(solution)
    and solution.calls.is_empty()
}

// Ringers have long known that this needs singles.
test "bobs alone can't give every order of Grandsire Doubles" {
  pattern = pattern_of(:grandsire_doubles, "bob")
  expect pattern.search(120, budget: 100_000) is :impossible
  expect pattern.search(60, budget: 100_000) is :found(_)
}

test "a run can't be shorter than one change" {
  expect pattern_of(:plain_bob_minimus).search(each(0, -1, Int.min_value()), budget: 1000)
    is :impossible
}

test "a budget that's too small for the run is never enough" {
  expect pattern_of(:plain_bob_minor).search(60, budget: each(Int.min_value(), -1, 0, 1, 59))
    is :out_of_budget
  expect pattern_of(:plain_bob_minor).search(60, budget: 60) is :found(_)
}

test "a search uses a budget of millions, if it needs one" {
  expect pattern_of(:cambridge_minor, "bob").search(696, budget: 100_000_000) is :impossible
}

test "a huge length costs no more than the budget" {
  expect pattern_of(:plain_bob_maximus).search(479_001_600, budget: 1000) is :out_of_budget
}

type Pick = Int where 0 <= it < 60
data Sketch { at: Pick, replaces: Pick, first: Pick, second: Pick? }

const changes_on_four: List<Text> = ["x", "14", "12", "34"]

fn written(picks: [Pick]) -> Text { picks.map(pick => changes_on_four[pick % 4]).join(".") }

// Tries every way to go on from these calls, by expanding each in full and asking for its verdict.
// The variations have to be in order of their marks, and `from` counts them over all the passes.
fn can_finish(
  pattern: Pattern<Char>,
  names: [Text],
  length: Int,
  calls: [Call],
  from: Int,
) -> Bool {
  run = pattern.expand(:changes(length), calls) catch _ { return false }
  if run.verdict() is :accepted { return true }
  for slot in from..length * names.size {
    if slot % names.size == 0 and is_over(pattern, length, calls, slot / names.size) { break }
    more = calls + [Call { pass: slot / names.size, name: names[slot % names.size] }]
    if can_finish(pattern, names, length, more, slot + 1) { return true }
  }

  false
}

// Whether the run is long enough, or has repeated a row, before this pass begins.
fn is_over(pattern: Pattern<Char>, length: Int, calls: [Call], pass: Int) -> Bool {
  if pass == 0 { return false }
  run = pattern.expand(:passes(pass), calls)
  run.length() >= length or Set.of(run.rows).size < run.rows.size
}

test "the search agrees with trying every set of calls, on Grandsire Doubles" {
  length = each(1..=121)
  pattern = pattern_of(:grandsire_doubles)
  answer = pattern.search(length, budget: Int.max_value())
  expect if can_finish(pattern, ["bob", "single"], length, [], 0) {
    answer is :found(_)
  } else {
    answer is :impossible
  }
}

test "the search agrees with trying every set of calls" (
  plain: [Pick; 3],
  sketches: [Sketch; 2],
  size: Pick,
) {
  count = 2 + size % 2
  var variations = List<Variation>()
  for index, sketch in sketches {
    at = sketch.at % count
    variations.push(Variation {
      name: "v{index}",
      at,
      changes: written([sketch.first]) + "." + (sketch.second.map(pick => written([pick])) else ""),
      replaces: 1 + sketch.replaces % (count - at),
    })
  }

  pattern = Pattern.new(bells(4), written(plain[..count]), variations)
  names = variations.sorted_by(variation => variation.at).map(variation => variation.name)
  for length in 1..=14 {
    answer = pattern.search(length, budget: Int.max_value())
    expect if can_finish(pattern, names, length, [], 0) {
      answer is :found(solution)
        and pattern.expand(:changes(length), solution.calls).rows == solution.run.rows
    } else {
      answer is :impossible
    }
  }
}
