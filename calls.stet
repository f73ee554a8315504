// Calls, which say on which passes through a pattern its variations are used.
import ./change { Change }

// Asks for the variation of this name on one pass through the pattern, counted from 0.
pub data Call { pass: Int, name: Text }

Call is Shown {
  fn text(self) -> Text { "{@name} on pass {@pass}" }
}

pub type CallError = unknown_variation(Call) | overlap(Call, Call) | not_reached(Call)

CallError is Shown {
  fn text(self) -> Text {
    match self {
      :unknown_variation(call) => "the pattern has no variation named \"{call.name}\""
      :overlap(first, second) => "{first} and {second} replace the same change"
      :not_reached(call) => "the run never reaches {call}"
    }
  }
}

// A variation that has been read and checked. It takes the place of the pattern's changes from..to.
pub data Detour { name: Text, from: Size, to: Size, changes: List<Change> }
  where from < to and changes.size > 0
