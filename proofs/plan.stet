// Facts about a plan's changes that take an induction.
part of plan

pub proof fn later_points_add_changes(
  plan: Plan,
  pass: Int,
  at: Int,
  later_pass: Int,
  later_at: Int,
) {
  require 0 <= pass and 0 <= at <= plan.changes.size and 0 <= later_at <= plan.changes.size
  require pass < later_pass or (pass == later_pass and at <= later_at)
  decreases (later_pass, later_at)
  claim plan.changes_before(pass, at).is_prefix_of(plan.changes_before(later_pass, later_at))

  if pass == later_pass and at == later_at { return }
  if later_at > 0 {
    later_points_add_changes(plan, pass, at, later_pass, later_at - 1)
  } else {
    later_points_add_changes(plan, pass, at, later_pass - 1, plan.changes.size)
  }
}

proof fn each_pass_has_a_change(plan: Plan, passes: Int) {
  require passes >= 0
  claim plan.changes_before(passes, 0).size >= passes

  if passes > 0 {
    each_pass_has_a_change(plan, passes - 1)
    first = if passes == 1 { plan.start } else { 0 }
    later_points_add_changes(plan, passes - 1, first + 1, passes - 1, plan.changes.size)
  }
}

pub proof fn changes_are_numbered(plan: Plan, pass: Int, at: Int) {
  require 0 <= pass and 0 <= at <= plan.changes.size
  claim every number, change in plan.changes_before(pass, at) { plan.change(number) == change } by {
    each_pass_has_a_change(plan, number + 1)
    if pass <= number {
      later_points_add_changes(plan, pass, at, number + 1, 0)
    } else {
      later_points_add_changes(plan, number + 1, 0, pass, at)
    }
  }
}

pub proof fn plain_changes_go_round(plan: Plan, pass: Int, at: Int) {
  spec count = plan.changes.size

  require plan.calls.is_empty() and plan.comes_to(pass, at) and 0 <= at <= count
  decreases (pass, at)

  claim plan.changes_before(pass, at).size == pass * count + at - plan.start
  claim every number, change in plan.changes_before(pass, at) {
    change == plan.changes[(plan.start + number) % count]
  }

  if pass == 0 and at == plan.start { return }
  if at > 0 {
    plain_changes_go_round(plan, pass, at - 1)
  } else {
    plain_changes_go_round(plan, pass - 1, count)
  }
}

pub proof fn a_variation_takes_the_place(plan: Plan, pass: Int, detour: Detour, at: Int) {
  require plan.detours.has(detour) and plan.replaces(detour, pass, detour.from)
  require detour.from < at <= detour.to
  require every other in plan.detours {
    every point in detour.from..detour.to {
      if plan.replaces(other, pass, point) { other == detour }
    }
  }

  claim plan.changes_before(pass, at) == plan.changes_before(pass, detour.from) + detour.changes

  if at > detour.from + 1 { a_variation_takes_the_place(plan, pass, detour, at - 1) }
}

// True of any real run, though a lemma's lists may be of any size. It has to be told so to offer
// its rows for an `any`, which only covers the lists that code can hold.
pub spec fn fits_in_code<Item: Exact>(rows: [List<Item>]) -> Bool {
  0 < rows.size <= Size.max_items() and rows[0].size <= Size.max_items()
}
