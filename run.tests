import ./notation

fn woven(items: Str, changes: Str) -> Run<Char> {
  var run = Run.start(items.char_list())
  for change in notation.parse(changes, items.size) { run.add(change) }
  run
}

test "each change adds a row" {
  run = woven("abcd", "x14x")
  expect run.length() == 3
  expect run.rows == ["abcd", "badc", "bdac", "dbca"].map(row => row.char_list())
}

test "a path follows one item through the rows" {
  run = woven("abcd", "x14x14x14x14")
  expect run.path('a') == [0, 1, 2, 3, 3, 2, 1, 0, 0]
  expect run.path('c') == [2, 3, 3, 2, 1, 0, 0, 1, 2]
  expect run.path('z') is none
}
