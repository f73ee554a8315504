// What follows when a plan repeats its calls: each part has the first one's changes and calls.
part of conditions

// The plan makes the same calls in each of these parts.
pub spec fn is_periodic(plan: Plan, parts: Int, passes: Int) -> Bool {
  is_well_formed(plan.changes, plan.detours)
    and parts > 0
    and passes > 0
    and repeats_its_calls(plan, passes, parts * passes)
    and (parts == 1 or keeps_calls_within_parts(plan, passes))
}

// A run comes to this point of this pass before it has gone round to the start so many times.
pub spec fn is_within_laps(plan: Plan, pass: Int, at: Int, laps: Int) -> Bool {
  at >= 0 and plan.comes_to(pass, at) and (pass < laps or (pass == laps and at < plan.start))
}

pub spec fn makes_a_call(plan: Plan, pass: Int, at: Int) -> Bool {
  any detour in plan.detours { detour.from == at and plan.replaces(detour, pass, at) }
}

// How many calls come before this point of this pass.
pub spec fn calls_before(plan: Plan, pass: Int, at: Int) -> Int {
  decreases (max(pass, 0), max(at, 0))
  claim result >= 0

  if pass == 0 and at <= plan.start { return 0 }
  if at > 0 {
    return calls_before(plan, pass, at - 1) + if makes_a_call(plan, pass, at - 1) { 1 } else { 0 }
  }

  if pass > 0 { calls_before(plan, pass - 1, plan.changes.size) } else { 0 }
}

pub proof fn later_points_add_calls(
  plan: Plan,
  pass: Int,
  at: Int,
  later_pass: Int,
  later_at: Int,
) {
  require 0 <= pass and 0 <= at <= plan.changes.size and 0 <= later_at <= plan.changes.size
  require pass < later_pass or (pass == later_pass and at <= later_at)
  decreases (later_pass, later_at)
  claim calls_before(plan, pass, at) <= calls_before(plan, later_pass, later_at)

  if pass == later_pass and at == later_at { return }
  if later_at > 0 {
    later_points_add_calls(plan, pass, at, later_pass, later_at - 1)
  } else {
    later_points_add_calls(plan, pass, at, later_pass - 1, plan.changes.size)
  }
}

spec fn comes_before(plan: Plan, call: Call, pass: Int, at: Int) -> Bool {
  call.pass < pass or (call.pass == pass and plan.detour(call) is some(detour) and detour.from < at)
}

proof fn each_call_is_listed(plan: Plan, pass: Int, at: Int) {
  require is_well_formed(plan.changes, plan.detours) and pass >= 0 and at >= 0
  decreases (pass, at)
  claim calls_before(plan, pass, at) <= plan.calls.count(call => comes_before(plan, call, pass, at))

  if at > 0 {
    each_call_is_listed(plan, pass, at - 1)
  } else if pass > 0 {
    each_call_is_listed(plan, pass - 1, plan.changes.size)
  }
}

proof fn a_pass_repeats(plan: Plan, parts: Int, passes: Int, pass: Int, at: Int) {
  require is_periodic(plan, parts, passes)
    and is_within_laps(plan, pass, at, parts * passes - passes)
  claim every detour in plan.detours {
    plan.replaces(detour, pass + passes, at) == plan.replaces(detour, pass, at)
  }

  claim plan.changes_at(pass + passes, at) == plan.changes_at(pass, at)
  claim makes_a_call(plan, pass + passes, at) == makes_a_call(plan, pass, at)
}

// A part later, the plan has added the first part's changes and calls.
proof fn a_part_later(plan: Plan, parts: Int, passes: Int, pass: Int, at: Int) {
  spec laps = parts * passes - passes

  require is_periodic(plan, parts, passes)
  require is_within_laps(plan, pass, at, laps) or (pass == laps and at == plan.start)
  decreases (pass, at)

  claim plan.changes_before(pass + passes, at)
    == plan.changes_before(passes, plan.start) + plan.changes_before(pass, at)
  claim calls_before(plan, pass + passes, at)
    == calls_before(plan, passes, plan.start) + calls_before(plan, pass, at)

  if pass == 0 and at == plan.start { return }
  if at > 0 {
    a_part_later(plan, parts, passes, pass, at - 1)
    a_pass_repeats(plan, parts, passes, pass, at - 1)
  } else {
    a_part_later(plan, parts, passes, pass - 1, plan.changes.size)
  }
}

// The same, for any number of parts.
pub proof fn some_parts_later(
  plan: Plan,
  parts: Int,
  passes: Int,
  number: Int,
  pass: Int,
  at: Int,
) {
  spec later = number * passes + pass

  require is_periodic(plan, parts, passes) and 0 <= number and 0 <= at and plan.comes_to(pass, at)
  require later < parts * passes or (later == parts * passes and at <= plan.start)
  decreases number

  claim plan.changes_before(later, at).size
    == number * plan.changes_before(passes, plan.start).size + plan.changes_before(pass, at).size
  claim calls_before(plan, later, at)
    == number * calls_before(plan, passes, plan.start) + calls_before(plan, pass, at)
  claim every detour in plan.detours {
    if is_within_laps(plan, later, at, parts * passes) and plan.replaces(detour, pass, at) {
      plan.replaces(detour, later, at)
    }
  }

  if number == 0 { return }
  some_parts_later(plan, parts, passes, number - 1, pass, at)
  a_part_later(plan, parts, passes, later - passes, at)
}

pub proof fn the_parts_share_the_changes(plan: Plan, parts: Int, passes: Int) {
  spec length = plan.changes_before(passes, plan.start).size

  require is_periodic(plan, parts, passes)

  claim plan.changes_before(parts * passes, plan.start).size == parts * length
  claim every number in 0..parts * length - length {
    plan.change(number + length) == plan.change(number)
  }

  some_parts_later(plan, parts, passes, parts, 0, plan.start)
  a_part_later(plan, parts, passes, parts * passes - passes, plan.start)
  changes_are_numbered(plan, parts * passes, plan.start)
}

pub proof fn parts_are_equal(plan: Plan, length: Int, parts: Int, passes: Int) {
  require is_well_formed(plan.changes, plan.detours)
  claim if parts > 0 and is_in_parts(plan, length, parts, passes) {
    has_equal_parts(plan, length, parts)
  }

  if parts > 1 and is_in_parts(plan, length, parts, passes) {
    the_parts_share_the_changes(plan, parts, passes)
  }
}

pub proof fn the_parts_share_the_calls(plan: Plan, parts: Int, passes: Int) {
  require is_periodic(plan, parts, passes)
  claim parts * calls_before(plan, passes, plan.start) <= plan.calls.size

  some_parts_later(plan, parts, passes, parts, 0, plan.start)
  each_call_is_listed(plan, parts * passes, plan.start)
}
