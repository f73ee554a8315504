// Some items, and the changes that they repeat.
import ./change { Change }
import ./notation { NotationError }
import ./run { Run, is_distinct }

pub type Pattern<Item: Key + Copy + Owned> { pub readonly items: List<Item>, changes: List<Change> }
  claim is_distinct(@items)
  claim @changes.size > 0 and every change in @changes { change.sources.size == @items.size }

pub type PatternError = no_items | duplicate_item(Int) | bad_notation(NotationError)

PatternError is Shown {
  fn text(self) -> Text {
    match self {
      :no_items => "a pattern needs at least one item"
      :duplicate_item(index) => "item {index} is the same as an earlier one"
      :bad_notation(error) => "bad notation {error}"
    }
  }
}

// The items are given in their opening order, and the changes in place notation.
pub fn Pattern.new(items: [Item], changes: Str) -> Pattern<Item> fails PatternError {
  claim if succeeds { result.items == items }

  if items.is_empty() { fail :no_items }
  if find_duplicate(items) is some(index) { fail :duplicate_item(index) }
  Pattern { items, changes: parse(changes, items.size) }
}

fn find_duplicate<Item: Key + Copy + Owned>(items: [Item]) -> Int? {
  claim (result is none) == is_distinct(items)

  var seen = Set<Item>()
  for index, item in items {
    if not seen.add(item) { return index }
  }

  none
}

fn parse(changes: Str, width: Size) -> List<Change> fails PatternError {
  notation.parse(changes, width) catch error { fail :bad_notation(error) }
}

// The number of changes in one pass through the pattern.
pub fn Pattern.length(self) -> Size { @changes.size }

// When a run ends: after so many changes, after so many passes through the pattern, or as soon as
// it comes home but after no more than so many changes.
pub type Until = changes(Int) | passes(Int) | home_within(Int)

fn Until.count(self) -> Int {
  match self {
    :changes(count) | :passes(count) | :home_within(count) => count
  }
}

pub type ExpandError = too_short

ExpandError is Shown {
  fn text(self) -> Text {
    match self {
      :too_short => "a run needs at least one change"
    }
  }
}

// Repeats the pattern from the opening row. The run may have repeats or fail to come home, so ask
// for its verdict.
pub fn Pattern.expand(self, until: Until) -> Run<Item> fails ExpandError {
  claim if succeeds { result.rows[0] == @items and result.length() > 0 }
  claim if succeeds and until is :changes(count) { result.length() == count }

  if until.count() < 1 { fail :too_short }

  var run = Run.start(@items), pass = 0
  loop {
    for change in @changes {
      run.add(change)
      if ends_midway(until, run) { return run }
    }

    pass += 1
    if until == :passes(pass) { return run }
  }
}

fn ends_midway<Item: Key + Copy + Owned>(until: Until, run: Run<Item>) -> Bool {
  match until {
    :changes(count) => run.length() == count
    :passes(_) => false
    :home_within(count) => run.length() == count or run.comes_home()
  }
}
