// What a pattern and its calls stand for: every change of every pass, written out in order.
//
// The claims about runs are stated in these terms. None of these functions runs, and they share no
// code with what they judge.
part proofs/plan

import ./calls { Call, Detour }
import ./change { Change }

// Pass 0 begins with the change at `start`, and each later pass with the pattern's first.
pub data Plan { changes: [Change], start: Size, detours: [Detour], calls: [Call] }
  where start < changes.size

// Each row comes from the one before it by the change that the plan has there.
pub spec fn keeps_to<Item: Exact>(rows: [List<Item>], plan: Plan) -> Bool {
  every number in 0..rows.size - 1 {
    plan.change(number) is some(change) and leads_to(rows[number], change, rows[number + 1])
  }
}

pub spec fn leads_to<Item: Exact>(before: [Item], change: Change, after: [Item]) -> Bool {
  before.size == after.size == change.sources.size
    and every position, source in change.sources { after[position] == before[source] }
}

// The change that leads on from the row of this number.
pub spec fn Plan.change(self, number: Int) -> Change? { @changes_before(number + 1, 0).get(number) }

// All the changes that come before this point of this pass.
pub spec fn Plan.changes_before(self, pass: Int, at: Int) -> [Change] {
  decreases (max(pass, 0), max(at, 0))

  if pass == 0 and at <= @start { return [] }
  if at > 0 {
    return @changes_before(pass, at - 1) + @changes_at(pass, at - 1)
  }

  if pass > 0 { @changes_before(pass - 1, @changes.size) } else { [] }
}

// What stands in the place of one of the pattern's changes on this pass. A variation that's called
// puts all its changes in the place of the first one that it replaces.
pub spec fn Plan.changes_at(self, pass: Int, at: Int) -> [Change] {
  if @detours.first_where(detour => @replaces(detour, pass, at)) is some(detour) {
    return if detour.from == at { detour.changes } else { [] }
  }

  if 0 <= at < @changes.size { [@changes[at]] } else { [] }
}

pub spec fn Plan.replaces(self, detour: Detour, pass: Int, at: Int) -> Bool {
  detour.from <= at < detour.to
    and @comes_to(pass, detour.from)
    and any call in @calls { call.pass == pass and call.name == detour.name }
}

// A run that's long enough has this point of this pass, since it isn't before the start.
pub spec fn Plan.comes_to(self, pass: Int, at: Int) -> Bool {
  pass > 0 or (pass == 0 and at >= @start)
}

pub spec fn Plan.detour(self, call: Call) -> Detour? {
  @detours.first_where(detour => detour.name == call.name)
}

// How many changes a run takes to get to the call, or none if no run can.
pub spec fn Plan.distance_to(self, call: Call) -> Int? {
  detour = try @detour(call)
  if not @comes_to(call.pass, detour.from) { return none }
  @changes_before(call.pass, detour.from).size
}

// How many laps a run finishes before this call. A lap goes from the start round to the start,
// while a pass ends with the pattern's last change.
pub spec fn Plan.lap(self, call: Call) -> Int? {
  detour = try @detour(call)
  if detour.from < @start { call.pass - 1 } else { call.pass }
}

// The calls that are made on the first so many laps.
pub spec fn Plan.calls_within(self, laps: Int) -> [Call] {
  @calls.filter(call => @lap(call) is some(lap) and lap < laps)
}

// The call's variation is known, but would begin before any run does.
pub spec fn Plan.is_too_early(self, call: Call) -> Bool {
  @detour(call) is some(detour) and not @comes_to(call.pass, detour.from)
}

pub spec fn Plan.reaches(self, call: Call, length: Int) -> Bool {
  @distance_to(call) is some(distance) and distance < length
}

// Both calls replace the same change of the same pass.
pub spec fn Plan.clash(self, one: Call, other: Call) -> Bool {
  one.pass == other.pass
    and @detour(one) is some(first)
    and @detour(other) is some(second)
    and max(first.from, second.from) < min(first.to, second.to)
}

pub spec fn Plan.has_no_clash(self) -> Bool {
  every j, call in @calls {
    every i in 0..j { not @clash(@calls[i], call) }
  }
}

// The pattern has a change, and each variation has a name of its own and lies within one pass.
pub spec fn is_well_formed(changes: [Change], detours: [Detour]) -> Bool {
  changes.size > 0 and every i, detour in detours {
    detour.to <= changes.size and every j in 0..i { detours[j].name != detour.name }
  }
}
