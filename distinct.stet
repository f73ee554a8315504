// Whether a list has anything in it twice.

pub spec fn is_distinct<Item: Exact>(row: [Item]) -> Bool {
  every i in 0..row.size {
    every j in 0..i { row[i] != row[j] }
  }
}

pub spec fn is_repeat<Item: Exact>(items: [Item], index: Int) -> Bool {
  0 <= index < items.size and items[..index].has(items[index])
}

pub fn find_duplicate<Item: Key + Copy + Owned>(items: [Item]) -> Int? {
  claim (result is none) == is_distinct(items)
  claim if result is some(index) { is_repeat(items, index) }

  var seen = Set<Item>()
  for index, item in items {
    if not seen.add(item) { return index }
  }

  none
}
