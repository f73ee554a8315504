// What a composition has to be like.

// Any length from `shortest` to `longest` will do, both included. Two or more `parts` each have the
// same whole number of passes, with the same calls. `most_calls` counts those of every part, and
// each of them has to leave the `unaffected` items where the changes that it replaces would have.
pub data Conditions<Item: Key + Copy + Owned> {
  shortest: Int,
  longest: Int,
  parts: Int = 1,
  most_calls: Int? = none,
  unaffected: List<Item> = [],
}

// An unknown item is given by its index in `unaffected`.
pub type ConditionError =
  | backward_range(Int, Int)
  | too_few_parts(Int)
  | negative_calls(Int)
  | unknown_item(Int)

ConditionError is Shown {
  fn text(self) -> Text {
    match self {
      :backward_range(shortest, longest) =>
        "the shortest length, {shortest}, is above the longest, {longest}"
      :too_few_parts(parts) => "the number of parts has to be 1 or more, and not {parts}"
      :negative_calls(most) => "the most calls has to be 0 or more, and not {most}"
      :unknown_item(index) => "the pattern doesn't have the unaffected item at index {index}"
    }
  }
}

internal fn Conditions.check(self, items: [Item]) fails ConditionError {
  if @shortest > @longest { fail :backward_range(@shortest, @longest) }
  if @parts < 1 { fail :too_few_parts(@parts) }
  if @most_calls is some(most) and most < 0 { fail :negative_calls(most) }
  if @unaffected.find_where(item => not items.has(item)) is some(index) {
    fail :unknown_item(index)
  }
}
