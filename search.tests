import ./samples

test "the thorough walk, the table and the fresh walks all spend from one budget" {
  sample = samples.of_method(:plain_bob_minor, "bob single")
  legs = sample.legs()
  opening: List<Int> = [0, 1, 2, 3, 4, 5]
  var won_by_a_fresh_walk = 0
  for length in 12..=720 by 12 {
    // Takes the first turns by hand, to see what they cost together.
    turn = stage_rows(length)
    var budget = Budget(1_000_000), endings = Endings(legs, 0, opening, length)
    var thorough = Walk.new(legs, 0, opening, length, none)
    if thorough.advance(turn, endings, edit budget) is not none { continue }
    endings.grow_paying_ahead(turn, edit budget)
    var fresh = Walk.new(legs, 0, opening, length, random.new(0))
    answer = fresh.advance(turn, endings, edit budget) else continue
    won_by_a_fresh_walk += 1

    cost = 1_000_000 - budget.left
    expect find_calls(legs, 0, 6, length, cost) == answer
    expect find_calls(legs, 0, 6, length, cost - 1) fails OutOfBudget {}
  }

  expect won_by_a_fresh_walk > 0
}
