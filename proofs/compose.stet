// Why a goal, which is about one part of a run of numbers, can speak for a user's conditions.
part of pattern

// Each length of a part that the conditions and the number of orders allow is in this range.
spec fn covers_each_length<Item: Key + Copy + Owned>(
  conditions: Conditions<Item>,
  width: Int,
  shortest: Int,
  longest: Int,
) -> Bool {
  parts = conditions.parts
  parts > 0
    and (shortest - 1) * parts < max(conditions.shortest, 1)
    and (longest + 1) * parts > min(conditions.longest, factorial(width))
}

spec fn stands_for<Item: Key + Copy + Owned>(
  goal: Goal,
  conditions: Conditions<Item>,
  items: [Item],
) -> Bool {
  covers_each_length(conditions, items.size, goal.shortest, goal.longest)
    and goal.parts == conditions.parts
    and (goal.most_calls + 1) * goal.parts > (conditions.most_calls else Int.max_value())
    and goal.is_unaffected.size == items.size
    and every index, is_named in goal.is_unaffected {
      is_named == conditions.unaffected.has(items[index])
    }
}

proof fn no_run_fits_an_empty_range<Item: Key + Copy + Owned>(
  pattern: Pattern<Item>,
  conditions: Conditions<Item>,
  choices: [List<Leg>],
  goal: Goal,
) {
  require legs.are_legs_of(choices, pattern.changes, pattern.detours)
  require stands_for(goal, conditions, pattern.items) and goal.shortest > goal.longest
  claim every called: List<Call> {
    every length: Int {
      every laps: Int {
        if pattern.expand(:changes(length), called) returns run {
          not conditions.are_met(pattern.plan(called), run.rows, laps)
        }
      }
    }
  } by {
    a_part_is_in_range(
      conditions,
      choices,
      pattern.plan(called),
      pattern.expand(:changes(length), called).rows,
      laps,
      goal.shortest,
      goal.longest,
    )
  }
}

proof fn any_run_meets_the_goal<Item: Key + Copy + Owned>(
  pattern: Pattern<Item>,
  conditions: Conditions<Item>,
  repertoire: Repertoire,
  goal: Goal,
) {
  require repertoire.is_of(pattern.changes, pattern.detours)
  require stands_for(goal, conditions, pattern.items)
  require goal.start == pattern.start
    and (goal.parts == 1 or legs.stop_at(repertoire.legs, goal.start))
  claim every called: List<Call> {
    every length: Int {
      every laps: Int {
        if pattern.expand(:changes(length), called) returns run
            and conditions.are_met(pattern.plan(called), run.rows, laps) {
          not goal.is_ruled_out(repertoire)
        }
      }
    }
  } by {
    a_run_meets_the_goal(
      conditions,
      repertoire,
      goal,
      pattern.plan(called),
      pattern.expand(:changes(length), called).rows,
      laps,
    )
  }
}

spec fn part_length(plan: Plan, length: Int, parts: Int, laps: Int) -> Int {
  if parts == 1 { length } else { plan.changes_before(laps, plan.start).size }
}

proof fn a_part_is_in_range<Item: Key + Copy + Owned>(
  conditions: Conditions<Item>,
  choices: [List<Leg>],
  plan: Plan,
  rows: [List<Item>],
  laps: Int,
  shortest: Int,
  longest: Int,
) {
  spec length = part_length(plan, rows.size - 1, conditions.parts, laps)

  require is_run_of(rows, plan, choices)
    and covers_each_length(conditions, rows[0].size, shortest, longest)

  claim if conditions.are_met(plan, rows, laps) {
    rows.size - 1 == conditions.parts * length
      and 0 < length < rows.size
      and shortest <= length <= longest
  }

  if not conditions.are_met(plan, rows, laps) { return }
  a_search_would_find(choices, plan, rows)
  legs.no_run_outlasts_the_orders(choices, plan.start, rows[0].size, rows.size - 1)
  the_parts_share_the_changes(plan, conditions.parts, laps)
}

proof fn a_run_meets_the_goal<Item: Key + Copy + Owned>(
  conditions: Conditions<Item>,
  repertoire: Repertoire,
  goal: Goal,
  plan: Plan,
  rows: [List<Item>],
  laps: Int,
) {
  require is_run_of(rows, plan, repertoire.legs) and stands_for(goal, conditions, rows[0])
  require goal.start == plan.start
    and (goal.parts == 1 or legs.stop_at(repertoire.legs, goal.start))
  require repertoire.is_of(plan.changes, plan.detours)
  require conditions.are_met(plan, rows, laps)
  claim not goal.is_ruled_out(repertoire)

  run = numbered(rows)
  unaffected = range_list(0, rows[0].size).filter(index => goal.is_unaffected.get(index) == true)
  length = part_length(plan, rows.size - 1, goal.parts, laps)
  whole = Whole { plan, rows: run, parts: goal.parts, laps, part_length: length }
  a_search_would_find(repertoire.legs, plan, rows)
  numbering_keeps_the_run(plan, rows)
  a_part_is_in_range(conditions, repertoire.legs, plan, rows, laps, goal.shortest, goal.longest)
  the_parts_share_the_calls(plan, goal.parts, laps)
  prove whole.is_in_parts()
  prove calls_before(plan, laps, plan.start) <= goal.most_calls
  prove every call in plan.calls { leaves_alone(unaffected, plan, run, call) }

  prove goal.suits(whole, repertoire, unaffected)
  the_first_part_meets_the_goal(goal, whole, repertoire, unaffected)
}
