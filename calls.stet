// Calls, which say on which passes through a pattern its variations are used.
import ./change { Change }

// Asks for the variation of this name on one pass through the pattern, counted from 0.
pub data Call { pass: Int, name: Text }

Call is Shown {
  fn text(self) -> Text { "{@name} on pass {@pass}" }
}

pub type CallError = unknown_variation(Call) | overlap(Call, Call) | not_reached(Call)

CallError is Shown {
  fn text(self) -> Text {
    match self {
      :unknown_variation(call) => "the pattern has no variation named \"{call.name}\""
      :overlap(first, second) => "{first} and {second} replace the same change"
      :not_reached(call) => "the run never reaches {call}"
    }
  }
}

// A variation that has been read and checked. It takes the place of the pattern's changes from..to.
pub data Detour { name: Text, from: Size, to: Size, changes: List<Change> }
  where from < to and changes.size > 0

// The calls that a run has yet to make, in the order in which it will reach them.
pub type Schedule { waiting: Deque<Entry> }

type Entry { call: Call, detour: read Detour }

pub fn Schedule.new(calls: [Call], detours: [Detour]) -> Schedule fails CallError {
  var entries = List<Entry>()
  for call in calls {
    detour =
      detours.first_where(known => known.name == call.name) else fail :unknown_variation(call)
    if call.pass < 0 { fail :not_reached(call) }
    entries.push(Entry { call, detour })
  }

  entries.sort_by(entry => (entry.call.pass, entry.detour.from))
  var waiting = Deque<Entry>()
  for entry in take entries {
    if waiting.last() is some(last) and overlaps(last, entry) {
      fail :overlap(last.call, entry.call)
    }

    waiting.push_back(entry)
  }

  Schedule { waiting }
}

fn overlaps(earlier: Entry, later: Entry) -> Bool {
  earlier.call.pass == later.call.pass and later.detour.from < earlier.detour.to
}

// Removes and returns the variation that's called at this point of the run, if there is one.
pub fn Schedule.take_due(edit self, pass: Int, at: Int) -> read Detour? {
  next = try @waiting.first()
  if next.call.pass != pass or next.detour.from != at { return none }
  entry = try @waiting.pop_front()
  entry.detour
}

// Fails if a call is left over, since the run then isn't the one that was asked for.
pub fn Schedule.finish(self) fails CallError {
  if @waiting.first() is some(entry) { fail :not_reached(entry.call) }
}
