// Why a goal leaves nothing out: if any calls meet the conditions, their first part meets the goal.
part of goal

// A plan's run of numbers, in parts of this many laps and changes.
pub spec data Whole { plan: Plan, rows: [List<Int>], parts: Int, laps: Int, part_length: Int }

pub spec fn Whole.is_in_parts(self) -> Bool {
  is_periodic(@plan, @parts, @laps)
    and keeps_to(@rows, @plan)
    and 0 < @part_length < @rows.size
    and @rows.size == @parts * @part_length + 1
    and (if @parts == 1 {
      @part_length <= @plan.changes_before(@laps, 0).size
    } else {
      @part_length == @plan.changes_before(@laps, @plan.start).size
    })
    and @rows[0] == range_list(0, @rows[0].size)
    and every row in @rows {
      row.size == @rows[0].size and every item in row { 0 <= item < row.size }
    }
}

spec fn Whole.first_part(self) -> [List<Int>] { @rows.first_items(max(@part_length + 1, 0)) }

proof fn a_row_a_part_later(whole: Whole, number: Int) {
  spec rows = whole.rows
  spec length = whole.part_length

  require whole.is_in_parts() and 0 <= number and number + length < rows.size
  decreases number

  claim rows[number + length] == looked_up(rows[length], rows[number])

  if number == 0 { return }
  a_row_a_part_later(whole, number - 1)
  the_parts_share_the_changes(whole.plan, whole.parts, whole.laps)
  prove whole.plan.change(number - 1) is some(change)
    and leads_to(rows[number - 1], change, rows[number])
    and leads_to(rows[number - 1 + length], change, rows[number + length])
}

proof fn a_row_some_parts_later(whole: Whole, parts: Int, number: Int) {
  spec rows = whole.rows
  spec later = parts * whole.part_length + number

  require whole.is_in_parts() and parts >= 1 and number >= 0 and later < rows.size
  decreases parts

  claim head_of(parts, rows[whole.part_length]).size == rows[0].size
  claim rows[later] == looked_up(head_of(parts, rows[whole.part_length]), rows[number])
  claim if number == 0 { rows[later] == head_of(parts, rows[whole.part_length]) }

  a_row_a_part_later(whole, later - whole.part_length)
  if parts > 1 { a_row_some_parts_later(whole, parts - 1, number) }
}

proof fn the_first_part_repeats_into_the_run(goal: Goal, whole: Whole) {
  spec length = whole.part_length

  require whole.is_in_parts() and is_round_trip(whole.rows) and goal.parts == whole.parts

  claim goal.repeats_into_a_run(whole.rows[..length], whole.rows[length])

  end = whole.rows[length]
  a_row_some_parts_later(whole, whole.parts, 0)

  prove every number in 1..whole.parts {
    every index in 0..length {
      not whole.rows[..length].has(looked_up(head_of(number, end), whole.rows[index]))
    }
  } by {
    a_row_some_parts_later(whole, number, index)
  }
}

// The repertoire is the plan's, and the goal asks no more of a part's calls than the plan's keep
// to.
pub spec fn Goal.suits(self, whole: Whole, repertoire: Repertoire, unaffected: [Int]) -> Bool {
  repertoire.is_of(whole.plan.changes, whole.plan.detours)
    and whole.plan.has_no_clash()
    and @parts == whole.parts
    and @start == whole.plan.start
    and (@parts == 1 or stop_at(repertoire.legs, @start))
    and calls_before(whole.plan, whole.laps, @start) <= @most_calls
    and (every item, is_named in @is_unaffected {
      if is_named { unaffected.has(item) }
    })
    and every call in whole.plan.calls { leaves_alone(unaffected, whole.plan, whole.rows, call) }
}

// The variation takes the item at this position somewhere else than the changes that it replaces.
spec fn is_affected(plan: Plan, detour: Detour, position: Int) -> Bool {
  detour.to <= plan.changes.size
    and carried(detour.changes, position) != carried(plan.changes[detour.from..detour.to], position)
}

proof fn a_call_spares(whole: Whole, unaffected: [Int], pass: Int, detour: Detour, position: Int) {
  spec number = whole.plan.changes_before(pass, detour.from).size

  require is_well_formed(whole.plan.changes, whole.plan.detours) and whole.plan.detours.has(detour)
  require every call in whole.plan.calls { leaves_alone(unaffected, whole.plan, whole.rows, call) }
  require whole.plan.replaces(detour, pass, detour.from)
    and is_affected(whole.plan, detour, position)

  claim number < whole.rows.size
  claim if whole.rows[number].get(position) is some(item) { not unaffected.has(item) }
}

proof fn a_call_spares_in_every_part(
  goal: Goal,
  whole: Whole,
  repertoire: Repertoire,
  unaffected: [Int],
  pass: Int,
  detour: Detour,
  position: Int,
) {
  spec number = whole.plan.changes_before(pass, detour.from).size

  require whole.is_in_parts() and goal.suits(whole, repertoire, unaffected)
  require is_within_laps(whole.plan, pass, detour.from, whole.laps)
  require number < whole.part_length and whole.plan.detours.has(detour)
  require whole.plan.replaces(detour, pass, detour.from)
    and is_affected(whole.plan, detour, position)

  claim if whole.rows[number].get(position) is some(item) {
    goal.may_affect(whole.rows[whole.part_length], item)
  }

  item = whole.rows[number].get(position) else return
  prove every part in 1..whole.parts {
    if head_of(part, whole.rows[whole.part_length]).get(item) is some(other) {
      not unaffected.has(other)
    }
  } by {
    some_parts_later(whole.plan, whole.parts, whole.laps, part, pass, detour.from)
    a_call_spares(whole, unaffected, part * whole.laps + pass, detour, position)
    a_row_some_parts_later(whole, part, number)
  }
}

// The plan's leg from this point is a move that the goal allows, and costs no more than the plan's.
proof fn the_plan_takes_a_move(
  goal: Goal,
  whole: Whole,
  repertoire: Repertoire,
  unaffected: [Int],
  pass: Int,
  at: Int,
  move: Move,
  to: Int,
) {
  spec plan = whole.plan
  spec number = plan.changes_before(pass, at).size

  require whole.is_in_parts() and goal.suits(whole, repertoire, unaffected)
  require is_within_laps(plan, pass, at, whole.laps)
  require at < plan.changes.size and number < whole.part_length
  require is_between_variations(plan, pass, at) and repertoire.moves[at].has(move)
  require leg_taken(repertoire.legs, plan, pass, at) == (move.leg, to)

  claim goal.allows(whole.first_part(), number, move)
  claim calls_before(plan, pass, at) + (if move.leg.variation is none { 0 } else { 1 })
    <= calls_before(plan, pass, to)

  later_points_add_calls(plan, pass, at + 1, pass, to)
  prove is_move_at(move, at, plan.changes)
  if plan.detours.first_where(detour => plan.replaces(detour, pass, at)) is some(detour) {
    prove every position in move.affected {
      if whole.rows[number].get(position) is some(item) {
        goal.may_affect(whole.rows[whole.part_length], item)
      }
    } by {
      a_call_spares_in_every_part(goal, whole, repertoire, unaffected, pass, detour, position)
    }
  }
}

proof fn moves_give_every_plan(
  goal: Goal,
  whole: Whole,
  repertoire: Repertoire,
  unaffected: [Int],
  pass: Int,
  at: Int,
  calls: Int,
) {
  spec plan = whole.plan
  spec number = plan.changes_before(pass, at).size

  require whole.is_in_parts() and goal.suits(whole, repertoire, unaffected)
  require plan.comes_to(pass, at) and 0 <= at < plan.changes.size and number < whole.part_length
  require is_between_variations(plan, pass, at) and calls <= calls_before(plan, pass, at)
  decreases whole.part_length - number

  claim goal.can_give(repertoire.moves, whole.first_part(), number, at, calls)

  a_leg_stays_in_its_part(goal, whole, repertoire, unaffected, pass, at)
  the_plan_takes_a_leg(repertoire.legs, plan, pass, at)
  (leg, to) = leg_taken(repertoire.legs, plan, pass, at) else return
  index = repertoire.legs[at].find(leg) else return
  move = repertoire.moves[at][index]
  the_plan_takes_a_move(goal, whole, repertoire, unaffected, pass, at, move, to)
  later_points_add_calls(plan, pass, to, whole.laps, plan.start)
  changes_are_numbered(plan, pass, to)
  prove gives(leg.changes, whole.first_part(), number)

  made = calls + if leg.variation is none { 0 } else { 1 }
  if number + leg.changes.size >= whole.part_length {
    later_points_add_changes(plan, pass, to, whole.laps, plan.start)
    a_part_ends_at_the_start(plan, pass, to, whole.laps)
  } else if to < plan.changes.size {
    moves_give_every_plan(goal, whole, repertoire, unaffected, pass, to, made)
  } else {
    moves_give_every_plan(goal, whole, repertoire, unaffected, pass + 1, 0, made)
  }
}

// A leg that begins in the first part doesn't go past its last lap.
proof fn a_leg_stays_in_its_part(
  goal: Goal,
  whole: Whole,
  repertoire: Repertoire,
  unaffected: [Int],
  pass: Int,
  at: Int,
) {
  spec plan = whole.plan

  require whole.is_in_parts() and goal.suits(whole, repertoire, unaffected)
  require plan.comes_to(pass, at)
    and 0 <= at < plan.changes.size
    and is_between_variations(plan, pass, at)
  require plan.changes_before(pass, at).size < whole.part_length

  claim is_within_laps(plan, pass, at, whole.laps)
  claim if leg_taken(repertoire.legs, plan, pass, at) is some((_, to)) {
    pass < whole.laps or to <= plan.start
  }

  end = if whole.parts == 1 { 0 } else { plan.start }
  if pass > whole.laps or (pass == whole.laps and at >= end) {
    later_points_add_changes(plan, whole.laps, end, pass, at)
  }
}

// Wherever else a move can end, the part has another change to come.
proof fn a_part_ends_at_the_start(plan: Plan, pass: Int, to: Int, laps: Int) {
  require is_within_laps(plan, pass, to - 1, laps) and to <= plan.changes.size
  require is_between_variations(plan, pass, to)
  claim if to % plan.changes.size != plan.start {
    plan.changes_before(pass, to).size < plan.changes_before(laps, plan.start).size
  }

  if to % plan.changes.size == plan.start { return }
  if to < plan.changes.size {
    later_points_add_changes(plan, pass, to + 1, laps, plan.start)
  } else {
    later_points_add_changes(plan, pass + 1, 1, laps, plan.start)
  }
}

pub proof fn the_first_part_meets_the_goal(
  goal: Goal,
  whole: Whole,
  repertoire: Repertoire,
  unaffected: [Int],
) {
  require whole.is_in_parts()
    and is_round_trip(whole.rows)
    and goal.suits(whole, repertoire, unaffected)
  require goal.shortest <= whole.part_length <= goal.longest
  require goal.is_unaffected.size == whole.rows[0].size
  require fits_in_code(whole.rows)
  claim goal.can_be_met(repertoire.moves)

  part = whole.first_part()
  the_first_part_repeats_into_the_run(goal, whole)
  moves_give_every_plan(goal, whole, repertoire, unaffected, 0, goal.start, 0)
  prove part[..whole.part_length] == whole.rows[..whole.part_length]
}
