import ./notation

fn woven(items: Str, changes: Str) -> Run<Char> {
  var run = Run.begin(items.char_list())
  for change in notation.parse(changes, items.size) { run.add(change) }
  run
}

test "each change adds a row" {
  run = woven("abcd", "x14x")
  expect run.length() == 3
  expect run.rows == ["abcd", "badc", "bdac", "dbca"].map(row => row.char_list())
}

test "a path follows one item through the rows" {
  run = woven("abcd", "x14x14x14x14")
  expect run.path('a') == [0, 1, 2, 3, 3, 2, 1, 0, 0]
  expect run.path('c') == [2, 3, 3, 2, 1, 0, 0, 1, 2]
  expect run.path('z') is none
}

test "a run that comes home with no repeat is accepted" {
  run = woven("abcd", "x14x14x14x14")
  expect run.comes_home() and run.repeats().is_empty()
  expect run.verdict() == :accepted and "{run.verdict()}" == "accepted"
}

test "a run that stops short is rejected for its failed return" {
  run = woven("abcd", "x14x")
  expect not run.comes_home() and run.repeats().is_empty()
  expect run.verdict() == :not_home(3)
  expect "{run.verdict()}" == "rejected: the last row, 3, isn't the opening row"
}

test "a run that retraces its steps is rejected for its first repeat" {
  run = woven("abcd", "x14.12.12.14x")
  expect run.comes_home()
  expect run.repeats() == [Repeat { first: 2, again: 4 }, Repeat { first: 1, again: 5 }]
  expect "{run.verdict()}" == "rejected: row 4 repeats row 2"
}

test "coming home early is a repeat" {
  expect woven("ab", "xxxx").verdict() == :repeated(Repeat { first: 0, again: 2 })
}

test "a last row that isn't home can be a repeat" {
  expect woven("abcd", "14xx").verdict() == :repeated(Repeat { first: 1, again: 3 })
}

test "repeats are the ones that a search of the earlier rows finds" (picks: List<u8>) {
  run = woven("abc", "1." + picks.map(pick => ["1", "3", "123"][pick % 3]).join("."))
  var expected = List<Repeat>()
  for again, row in run.rows {
    first = run.rows.find(row) else panic("the row is in the run")
    is_return = first == 0 and again == run.length()
    if first < again and not is_return { expected.push(Repeat { first, again }) }
  }

  expect run.repeats() == expected
}
