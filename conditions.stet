// What a composition has to be like.

// Any length from `shortest` to `longest` will do, both included.
pub data Conditions { shortest: Int, longest: Int }

pub type ConditionError = backward_range(Int, Int)

ConditionError is Shown {
  fn text(self) -> Text {
    match self {
      :backward_range(shortest, longest) =>
        "the shortest length, {shortest}, is above the longest, {longest}"
    }
  }
}

internal fn Conditions.check(self) fails ConditionError {
  if @shortest > @longest { fail :backward_range(@shortest, @longest) }
}
