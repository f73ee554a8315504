// What a composition has to be like.

// Any length from `shortest` to `longest` will do, both included. Every call has to leave each
// `unaffected` item where the changes that it replaces would have left it.
pub data Conditions<Item: Key + Copy + Owned> {
  shortest: Int,
  longest: Int,
  most_calls: Int? = none,
  unaffected: List<Item> = [],
}

// An unknown item is given by its index in `unaffected`.
pub type ConditionError = backward_range(Int, Int) | negative_calls(Int) | unknown_item(Int)

ConditionError is Shown {
  fn text(self) -> Text {
    match self {
      :backward_range(shortest, longest) =>
        "the shortest length, {shortest}, is above the longest, {longest}"
      :negative_calls(most) => "the most calls has to be 0 or more, and not {most}"
      :unknown_item(index) => "the pattern doesn't have the unaffected item at index {index}"
    }
  }
}

internal fn Conditions.check(self, items: [Item]) fails ConditionError {
  if @shortest > @longest { fail :backward_range(@shortest, @longest) }
  if @most_calls is some(most) and most < 0 { fail :negative_calls(most) }
  if @unaffected.find_where(item => not items.has(item)) is some(index) {
    fail :unknown_item(index)
  }
}
