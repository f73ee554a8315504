// What follows when a plan repeats its calls: each part has the first one's changes and calls.
part of conditions

// The plan makes the same calls in each of these parts.
pub spec fn is_periodic(plan: Plan, parts: Int, laps: Int) -> Bool {
  is_well_formed(plan.changes, plan.detours)
    and parts > 0
    and laps > 0
    and repeats_its_calls(plan, laps, parts * laps)
    and (parts == 1 or keeps_calls_within_parts(plan, laps))
}

// A run comes to this point of this pass during its first so many laps.
pub spec fn is_within_laps(plan: Plan, pass: Int, at: Int, laps: Int) -> Bool {
  at >= 0 and plan.comes_to(pass, at) and (pass < laps or (pass == laps and at < plan.start))
}

spec fn makes_a_call(plan: Plan, pass: Int, at: Int) -> Bool {
  any detour in plan.detours { detour.from == at and plan.replaces(detour, pass, at) }
}

// How many calls come before this point of this pass.
pub spec fn calls_before(plan: Plan, pass: Int, at: Int) -> Int {
  decreases (max(pass, 0), max(at, 0))
  claim result >= 0

  if pass == 0 and at <= plan.start { return 0 }
  if at > 0 {
    return calls_before(plan, pass, at - 1) + if makes_a_call(plan, pass, at - 1) { 1 } else { 0 }
  }

  if pass > 0 { calls_before(plan, pass - 1, plan.changes.size) } else { 0 }
}

pub proof fn later_points_add_calls(
  plan: Plan,
  pass: Int,
  at: Int,
  later_pass: Int,
  later_at: Int,
) {
  require 0 <= pass and 0 <= at <= plan.changes.size and 0 <= later_at <= plan.changes.size
  require pass < later_pass or (pass == later_pass and at <= later_at)
  decreases (later_pass, later_at)
  claim calls_before(plan, pass, at) <= calls_before(plan, later_pass, later_at)

  if pass == later_pass and at == later_at { return }
  if later_at > 0 {
    later_points_add_calls(plan, pass, at, later_pass, later_at - 1)
  } else {
    later_points_add_calls(plan, pass, at, later_pass - 1, plan.changes.size)
  }
}

spec fn comes_before(plan: Plan, call: Call, pass: Int, at: Int) -> Bool {
  call.pass < pass or (call.pass == pass and plan.detour(call) is some(detour) and detour.from < at)
}

proof fn each_call_is_listed(plan: Plan, pass: Int, at: Int) {
  require is_well_formed(plan.changes, plan.detours) and pass >= 0 and at >= 0
  decreases (pass, at)
  claim calls_before(plan, pass, at) <= plan.calls.count(call => comes_before(plan, call, pass, at))

  if at > 0 {
    each_call_is_listed(plan, pass, at - 1)
  } else if pass > 0 {
    each_call_is_listed(plan, pass - 1, plan.changes.size)
  }
}

proof fn a_pass_repeats(plan: Plan, parts: Int, laps: Int, pass: Int, at: Int) {
  require is_periodic(plan, parts, laps) and is_within_laps(plan, pass, at, parts * laps - laps)
  claim every detour in plan.detours {
    plan.replaces(detour, pass + laps, at) == plan.replaces(detour, pass, at)
  }

  claim plan.changes_at(pass + laps, at) == plan.changes_at(pass, at)
  claim makes_a_call(plan, pass + laps, at) == makes_a_call(plan, pass, at)
}

// A part later, the plan has added the first part's changes and calls.
proof fn a_part_later(plan: Plan, parts: Int, laps: Int, pass: Int, at: Int) {
  spec earlier_laps = parts * laps - laps

  require is_periodic(plan, parts, laps)
  require is_within_laps(plan, pass, at, earlier_laps)
    or (pass == earlier_laps and at == plan.start)
  decreases (pass, at)

  claim plan.changes_before(pass + laps, at)
    == plan.changes_before(laps, plan.start) + plan.changes_before(pass, at)
  claim calls_before(plan, pass + laps, at)
    == calls_before(plan, laps, plan.start) + calls_before(plan, pass, at)

  if pass == 0 and at == plan.start { return }
  if at > 0 {
    a_part_later(plan, parts, laps, pass, at - 1)
    a_pass_repeats(plan, parts, laps, pass, at - 1)
  } else {
    a_part_later(plan, parts, laps, pass - 1, plan.changes.size)
  }
}

// The same, for any number of parts.
pub proof fn some_parts_later(plan: Plan, parts: Int, laps: Int, number: Int, pass: Int, at: Int) {
  spec later = number * laps + pass

  require is_periodic(plan, parts, laps) and 0 <= number and 0 <= at and plan.comes_to(pass, at)
  require later < parts * laps or (later == parts * laps and at <= plan.start)
  decreases number

  claim plan.changes_before(later, at).size
    == number * plan.changes_before(laps, plan.start).size + plan.changes_before(pass, at).size
  claim calls_before(plan, later, at)
    == number * calls_before(plan, laps, plan.start) + calls_before(plan, pass, at)
  claim every detour in plan.detours {
    if is_within_laps(plan, later, at, parts * laps) and plan.replaces(detour, pass, at) {
      plan.replaces(detour, later, at)
    }
  }

  if number == 0 { return }
  some_parts_later(plan, parts, laps, number - 1, pass, at)
  a_part_later(plan, parts, laps, later - laps, at)
}

pub proof fn the_parts_share_the_changes(plan: Plan, parts: Int, laps: Int) {
  spec length = plan.changes_before(laps, plan.start).size

  require is_periodic(plan, parts, laps)

  claim plan.changes_before(parts * laps, plan.start).size == parts * length
  claim every number in 0..parts * length - length {
    plan.change(number + length) == plan.change(number)
  }

  some_parts_later(plan, parts, laps, parts, 0, plan.start)
  a_part_later(plan, parts, laps, parts * laps - laps, plan.start)
  changes_are_numbered(plan, parts * laps, plan.start)
}

pub proof fn parts_are_equal(plan: Plan, length: Int, parts: Int, laps: Int) {
  require is_well_formed(plan.changes, plan.detours)
  claim if parts > 0 and is_in_parts(plan, length, parts, laps) {
    has_equal_parts(plan, length, parts)
  }

  if parts > 1 and is_in_parts(plan, length, parts, laps) {
    the_parts_share_the_changes(plan, parts, laps)
  }
}

pub proof fn the_parts_share_the_calls(plan: Plan, parts: Int, laps: Int) {
  require is_periodic(plan, parts, laps)
  claim parts * calls_before(plan, laps, plan.start) <= plan.calls.size

  some_parts_later(plan, parts, laps, parts, 0, plan.start)
  each_call_is_listed(plan, parts * laps, plan.start)
}
