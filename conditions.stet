// What a composition has to be like.
part proofs/conditions

import ./calls { Call }
import ./change { Change }
import ./plan { Plan, changes_are_numbered, is_well_formed }
import ./run { is_round_trip }

// Any length from `shortest` to `longest` will do, both included. Two or more `parts` each have the
// same number of laps, from the pattern's start round to its start, with the same calls.
// `most_calls` counts those of every part, and each of them has to leave the `unaffected` items
// where the changes that it replaces would have.
pub data Conditions<Item: Key + Copy + Owned> {
  shortest: Int,
  longest: Int,
  parts: Int = 1,
  most_calls: Int? = none,
  unaffected: List<Item> = [],
}

// An unknown item is given by its index in `unaffected`.
pub type ConditionError =
  | backward_range(Int, Int)
  | too_few_parts(Int)
  | negative_calls(Int)
  | unknown_item(Int)

ConditionError is Shown {
  fn text(self) -> Text {
    match self {
      :backward_range(shortest, longest) =>
        "the shortest length, {shortest}, is above the longest, {longest}"
      :too_few_parts(parts) => "the number of parts has to be 1 or more, and not {parts}"
      :negative_calls(most) => "the most calls has to be 0 or more, and not {most}"
      :unknown_item(index) => "the pattern doesn't have the unaffected item at index {index}"
    }
  }
}

internal fn Conditions.check(self, items: [Item]) fails ConditionError {
  claim fails == @are_faulty(items)
  claim if fails error { @have_fault(error, items) }

  if @shortest > @longest { fail :backward_range(@shortest, @longest) }
  if @parts < 1 { fail :too_few_parts(@parts) }
  if @most_calls is some(most) and most < 0 { fail :negative_calls(most) }
  known = Set.of(items)
  if @unaffected.find_where(item => not known.has(item)) is some(index) {
    fail :unknown_item(index)
  }
}

internal spec fn Conditions.are_faulty(self, items: [Item]) -> Bool {
  @shortest > @longest
    or @parts < 1
    or (@most_calls is some(most) and most < 0)
    or any item in @unaffected { not items.has(item) }
}

internal spec fn Conditions.have_fault(self, error: ConditionError, items: [Item]) -> Bool {
  match error {
    :backward_range(shortest, longest) => @shortest == shortest > longest == @longest
    :too_few_parts(parts) => @parts == parts < 1
    :negative_calls(most) => @most_calls == most and most < 0
    :unknown_item(index) => 0 <= index < @unaffected.size and not items.has(@unaffected[index])
  }
}

// What the conditions mean, for the plan's run if it has these rows and this many laps in a part.
// Like the plan's own, these functions never run, and share no code with what they judge.
internal spec fn Conditions.are_met(self, plan: Plan, rows: [List<Item>], laps: Int) -> Bool {
  is_round_trip(rows)
    and @shortest <= rows.size - 1 <= @longest
    and is_in_parts(plan, rows.size - 1, @parts, laps)
    and not (@most_calls is some(most) and plan.calls.size > most)
    and every call in plan.calls { leaves_alone(@unaffected, plan, rows, call) }
}

// The run divides into stretches of one length, and each has the changes of the one before it. This
// doesn't rely on how a plan numbers its passes.
pub spec fn has_equal_parts(plan: Plan, length: Int, parts: Int) -> Bool {
  parts > 0 and length % parts == 0 and every number in 0..length - length / parts {
    plan.change(number + length / parts) == plan.change(number)
  }
}

// Each of two or more parts ends at the start, after this many laps. A run of one part may end
// anywhere, so it counts a lap for each pass that it begins.
pub spec fn is_in_parts(plan: Plan, length: Int, parts: Int, laps: Int) -> Bool {
  total = parts * laps
  laps > 0
    and repeats_its_calls(plan, laps, total)
    and if parts == 1 {
      plan.changes_before(total - 1, 0).size < length <= plan.changes_before(total, 0).size
    } else {
      length == plan.changes_before(total, plan.start).size and keeps_calls_within_parts(plan, laps)
    }
}

// Each call is also made a part earlier and a part later, where the run has such a part.
pub spec fn repeats_its_calls(plan: Plan, laps: Int, total: Int) -> Bool {
  every call in plan.calls {
    plan.lap(call) is some(lap)
      and 0 <= lap < total
      and (lap < laps or is_called(plan.calls, call.name, call.pass - laps))
      and (lap + laps >= total or is_called(plan.calls, call.name, call.pass + laps))
  }
}

// No variation runs across the end of a part.
pub spec fn keeps_calls_within_parts(plan: Plan, laps: Int) -> Bool {
  every call in plan.calls {
    if plan.detour(call) is some(detour) and detour.from < plan.start < detour.to {
      laps > 0 and call.pass % laps != 0
    }
  }
}

spec fn is_called(calls: [Call], name: Str, pass: Int) -> Bool {
  any call in calls { call.pass == pass and call.name == name }
}

// The call's whole variation takes each of these items to where the changes that it replaces would.
pub spec fn leaves_alone<Item: Exact>(
  items: [Item],
  plan: Plan,
  rows: [List<Item>],
  call: Call,
) -> Bool {
  detour = plan.detour(call) else return false
  number = plan.distance_to(call) else return false
  0 <= number < rows.size
    and detour.to <= plan.changes.size
    and every position, item in rows[number] {
      if items.has(item) {
        carried(detour.changes, position) == carried(plan.changes[detour.from..detour.to], position)
      }
    }
}

// Where these changes take the item at this position. A change only swaps, so an item goes to the
// position that its own is filled from.
pub spec fn carried(changes: [Change], position: Int) -> Int {
  last = changes.last() else return position
  before = carried(changes[..changes.size - 1], position)
  last.sources.get(before) else before
}
