test "the positions that aren't still swap in pairs" {
  expect Change.new(4, Set()).apply([1, 2, 3, 4]) == [2, 1, 4, 3]
  expect Change.new(4, Set.of([0, 3])).apply([1, 2, 3, 4]) == [1, 3, 2, 4]
  expect Change.new(5, Set.of([2])).apply([1, 2, 3, 4, 5]) == [2, 1, 3, 5, 4]
  expect Change.new(1, Set.of([0])).apply([7]) == [7]
}

test "a position with nobody to swap with is refused" {
  expect Change.new(3, Set()) fails Unpaired { position: 2 }
  expect Change.new(4, Set.of([0, 2])) fails Unpaired { position: 1 }
}

test "a change is possible exactly when the moving positions come in even stretches" {
  width = each(0..=6)
  mask = each(0..64)
  row = List.filled_by(width, position => position)
  still = Set.of(row.filter(position => ((mask >> position) & 1) == 1))
  picture = row.map(position => if still.has(position) { "|" } else { "m" })
  if picture.join("").split('|').all(stretch => stretch.size % 2 == 0) {
    change = Change.new(width, still)
    expect change.apply(change.apply(row)) == row
  } else {
    expect Change.new(width, still) fails Unpaired { .. }
  }
}
