// Why the legs leave nothing out: whatever calls are made, some choice of legs gives the same rows.
part of legs

pub proof fn legs_give_every_plan(
  legs: [List<Leg>],
  plan: Plan,
  rows: [List<Int>],
  pass: Int,
  at: Int,
) {
  spec number = plan.changes_before(pass, at).size

  require is_well_formed(plan.changes, plan.detours)
    and are_legs_of(legs, plan.changes, plan.detours)
  require plan.has_no_clash() and keeps_to(rows, plan)
  require plan.comes_to(pass, at) and 0 <= at < plan.changes.size and number < rows.size - 1
  require is_between_variations(plan, pass, at)
  decreases rows.size - number

  claim can_give(legs, rows, number, at)

  the_plan_takes_a_leg(legs, plan, pass, at)
  (leg, to) = leg_taken(legs, plan, pass, at) else return
  changes_are_numbered(plan, pass, to)
  prove gives(leg.changes, rows, number)
  if number + leg.changes.size < rows.size - 1 {
    if to < plan.changes.size {
      legs_give_every_plan(legs, plan, rows, pass, to)
    } else {
      legs_give_every_plan(legs, plan, rows, pass + 1, 0)
    }
  }
}

pub spec fn is_between_variations(plan: Plan, pass: Int, at: Int) -> Bool {
  every detour in plan.detours {
    if plan.replaces(detour, pass, at) { detour.from == at }
  }
}

// The leg that the plan takes from this point, and the point where it ends.
pub spec fn leg_taken(legs: [List<Leg>], plan: Plan, pass: Int, at: Int) -> (Leg, Int)? {
  choices = try legs.get(at)
  if plan.detours.first_where(detour => plan.replaces(detour, pass, at)) is some(detour) {
    return (try choices.first_where(leg => is_leg_of(leg, detour, plan.changes.size)), detour.to)
  }

  plain = try choices.first()
  (plain, at + plain.changes.size)
}

pub proof fn the_plan_takes_a_leg(legs: [List<Leg>], plan: Plan, pass: Int, at: Int) {
  require is_well_formed(plan.changes, plan.detours)
    and are_legs_of(legs, plan.changes, plan.detours)
  require plan.has_no_clash()
    and plan.comes_to(pass, at)
    and 0 <= at < plan.changes.size
    and is_between_variations(plan, pass, at)
  claim leg_taken(legs, plan, pass, at) is some((leg, to))
    and legs[at].has(leg)
    and leg.changes.size > 0
    and at < to <= plan.changes.size
    and leg.next == to % plan.changes.size
    and plan.changes_before(pass, to) == plan.changes_before(pass, at) + leg.changes
    and is_between_variations(plan, pass, to)

  if plan.detours.first_where(detour => plan.replaces(detour, pass, at)) is some(detour) {
    prove every other in plan.detours {
      every point in detour.from..detour.to {
        if plan.replaces(other, pass, point) { other == detour }
      }
    } by {
      called_variations_are_apart(plan, pass, point, detour, other)
    }

    a_variation_takes_the_place(plan, pass, detour, detour.to)
    prove every other in plan.detours {
      if plan.replaces(other, pass, detour.to) and other.from < detour.to {
        plan.replaces(other, pass, detour.to - 1)
      }
    }
  } else {
    plain_changes_stand(plan, pass, at, at + legs[at][0].changes.size)
  }
}

proof fn called_variations_are_apart(plan: Plan, pass: Int, at: Int, one: Detour, other: Detour) {
  require is_well_formed(plan.changes, plan.detours) and plan.has_no_clash()
  require plan.detours.has(one) and plan.detours.has(other)
  claim if plan.replaces(one, pass, at) and plan.replaces(other, pass, at) { one == other }
}

proof fn plain_changes_stand(plan: Plan, pass: Int, from: Int, to: Int) {
  require 0 <= from <= to <= plan.changes.size and plan.comes_to(pass, from)
  require every detour in plan.detours {
    every at in from..to { not plan.replaces(detour, pass, at) }
  }

  claim plan.changes_before(pass, to) == plan.changes_before(pass, from) + plan.changes[from..to]

  if from < to { plain_changes_stand(plan, pass, from, to - 1) }
}

// But for its return, a wanted run has a different order in each row.
pub proof fn no_run_outlasts_the_orders(legs: [List<Leg>], start: Int, width: Int, length: Int) {
  require width >= 0
  claim if length > factorial(width) { not can_be_found(legs, start, width, length) }

  opening = range_list(0, width)
  prove every rows: List<List<Int>> {
    if is_wanted(rows, opening, length) and can_give(legs, rows, 0, start) {
      length <= factorial(width)
    }
  } by {
    prove every number in 0..length { is_order_of(rows[number], opening) } by {
      every_row_is_an_order(legs, start, rows, number)
    }

    orders_run_out(rows[..length], opening)
  }
}

proof fn every_row_is_an_order(legs: [List<Leg>], start: Int, rows: [List<Int>], number: Int) {
  require can_give(legs, rows, 0, start) and 0 <= number < rows.size and is_distinct(rows[0])
  claim is_order_of(rows[number], rows[0])

  if number == 0 { return }
  every_row_is_an_order(legs, start, rows, number - 1)
  prove every leg in legs[start] {
    if can_give_by(legs, rows, 0, leg) { is_order_of(rows[number], rows[0]) }
  } by {
    legs_only_reorder(legs, rows, 0, leg, number - 1)
  }
}

proof fn legs_only_reorder(
  legs: [List<Leg>],
  rows: [List<Int>],
  first: Int,
  leg: Leg,
  number: Int,
) {
  require can_give_by(legs, rows, first, leg) and first <= number < rows.size - 1
  require is_order_of(rows[number], rows[0])
  decreases rows.size - first
  claim is_order_of(rows[number + 1], rows[0])

  end = first + leg.changes.size
  if number < end {
    // The step is one of this leg's changes. Otherwise it's in a later leg.
    prove leads_to(rows[number], leg.changes[number - first], rows[number + 1])
  } else if legs[leg.next].first_where(next => can_give_by(legs, rows, end, next)) is some(next) {
    legs_only_reorder(legs, rows, end, next, number)
  }
}
