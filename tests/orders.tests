// Lengths on either side of the number of orders.
import weave { Pattern, Repeat }
import ./helpers { bobs, calls_on, in_order, numbers, pattern_of }

test "a length above the number of orders is impossible, whatever the budget" {
  length = each(721, 1260, 5040)
  expect pattern_of(:plain_bob_minor).search(length, budget: each(20_000_000, 1, 0, -1))
    is :impossible
}

test "a run that's longer than the number of orders is still made, and rejected" {
  run = pattern_of(:plain_bob_minor).expand(:changes(1260))
  expect run.length() == 1260
  expect run.verdict() == :repeated(Repeat { first: 0, again: 60 })
}

test "a length equal to the number of orders is searched" {
  expect pattern_of(:plain_bob_minor).search(720, budget: 0) is :out_of_budget

  :found(solution) =
    pattern_of(:plain_bob_minor).search(720, budget: 1_000_000) else panic("nothing was found")
  with_bobs = bobs([4, 9, 19, 24, 28, 33, 58])
  with_singles = calls_on("single", [14, 36, 40, 41, 46, 49, 54, 55, 56, 59])
  expect solution.calls == in_order(with_bobs + with_singles)
}

test "one item has one order, and two have two" {
  (count, changes) = each((1, "1"), (2, "x"))
  pattern = Pattern.new(numbers(count), changes)
  expect pattern.search(count, budget: 10) is :found(_)
  expect pattern.search(count + 1, budget: 0) is :impossible
}

test "twelve bells have no run above 479,001,600" {
  expect pattern_of(:plain_bob_maximus).search(each(479_001_601, Int.max_value()), budget: 1000)
    is :impossible
}

test "twenty items are the most whose orders fit in an Int" {
  pattern = Pattern.new(numbers(20), "x.1")
  expect pattern.search(2_432_902_008_176_640_000, budget: 10) is :out_of_budget
  expect pattern.search(2_432_902_008_176_640_001, budget: 10) is :impossible
}

test "from 21 items on, every length is searched" {
  (count, changes) = each((21, "1.(21)"), (1000, "x.1"))
  expect Pattern.new(numbers(count), changes).search(Int.max_value(), budget: 10) is :out_of_budget
}
