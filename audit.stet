// Checks a finished run against its conditions. What the search finds isn't proved, so this decides
// whether it's returned.
import ./calls { Call, CallError, Detour }
import ./conditions {
  Conditions, is_in_parts, keeps_calls_within_parts, leaves_alone, repeats_its_calls,
}
import ./moves { carry }
import ./plan { Plan }
import ./run { Run }
import ./schedule { Schedule }

// The run is the plan's, and each of its parts is said to have this many laps.
pub fn meets<Item: Key + Copy + Owned>(
  conditions: Conditions<Item>,
  plan: Plan,
  run: Run<Item>,
  laps: Int,
) -> Bool {
  claim if result { conditions.are_met(plan, run.rows, laps) }

  if run.verdict() is not :accepted { return false }
  if not (conditions.shortest <= run.length() <= conditions.longest) { return false }
  if conditions.most_calls is some(most) and plan.calls.size > most { return false }

  distances = count_changes(plan, conditions.parts * laps + 1) catch _ { return false }
  unaffected = Set.of(conditions.unaffected)
  has_parts(plan, distances, run.length(), conditions.parts, laps)
    and plan.calls.all(call => spares(unaffected, plan, distances, run, call))
}

// Each pass and point that's listed is reached after that many changes.
spec fn are_distances_in(distances: Map<(Int, Int), Int>, plan: Plan) -> Bool {
  every (pass, at), count in distances {
    plan.comes_to(pass, at) and count == plan.changes_before(pass, at).size
  }
}

// Lists each point that the plan comes to, up to the end of this many passes.
fn count_changes(plan: Plan, passes: Int) -> Map<(Int, Int), Int> fails CallError {
  claim if succeeds { are_distances_in(result, plan) }

  var schedule = Schedule.new(plan), count = 0, distances = Map.of_pairs([((0, schedule.at), 0)])
  while schedule.pass < passes {
    decreases (passes - schedule.pass, plan.changes.size - schedule.at)
    invariant schedule.plan == plan
      and count == schedule.count()
      and are_distances_in(distances, plan)

    count += schedule.next_changes().size
    distances[(schedule.pass, schedule.at)] = count
  }

  distances
}

fn has_parts(
  plan: Plan,
  distances: Map<(Int, Int), Int>,
  length: Int,
  parts: Int,
  laps: Int,
) -> Bool {
  claim if result and are_distances_in(distances, plan) { is_in_parts(plan, length, parts, laps) }

  total = parts * laps
  if laps <= 0 or not has_same_calls(plan, laps, total) { return false }
  if parts > 1 {
    return distances.get((total, plan.start)) == length and has_clean_ends(plan, laps)
  }

  last_pass = distances.get((total - 1, if total == 1 { plan.start } else { 0 })) else return false
  end = distances.get((total, 0)) else return false
  last_pass < length <= end
}

fn has_same_calls(plan: Plan, laps: Int, total: Int) -> Bool {
  claim if result { repeats_its_calls(plan, laps, total) }

  made = Set.of(plan.calls)
  plan.calls.all(call => {
    lap_of(plan, call) is some(lap)
      and 0 <= lap < total
      and (lap < laps or made.has(Call { ..call, pass: call.pass - laps }))
      and (lap + laps >= total or made.has(Call { ..call, pass: call.pass + laps }))
  })
}

fn has_clean_ends(plan: Plan, laps: Int) -> Bool {
  require laps > 0
  claim if result { keeps_calls_within_parts(plan, laps) }

  not plan.calls.any(call => {
    call.pass % laps == 0
      and detour_of(plan, call) is some(detour)
      and detour.from < plan.start < detour.to
  })
}

// The calls that are made on the first so many laps.
pub fn first_calls(plan: Plan, laps: Int) -> List<Call> {
  claim result == plan.calls_within(laps)

  var first = List<Call>()
  for call in plan.calls {
    if lap_of(plan, call) is some(lap) and lap < laps { first.push(call) }
  }

  first
}

// How many laps the run finishes before this call.
fn lap_of(plan: Plan, call: Call) -> Int? {
  claim result == plan.lap(call)

  detour_of(plan, call).map(detour => call.pass - if detour.from < plan.start { 1 } else { 0 })
}

fn detour_of(plan: Plan, call: Call) -> read Detour? {
  plan.detours.first_where(known => known.name == call.name)
}

fn spares<Item: Key + Copy + Owned>(
  items: Set<Item>,
  plan: Plan,
  distances: Map<(Int, Int), Int>,
  run: Run<Item>,
  call: Call,
) -> Bool {
  claim if result and are_distances_in(distances, plan) {
    leaves_alone(items.keys(), plan, run.rows, call)
  }

  detour = detour_of(plan, call) else return false
  row = run.rows.get(distances.get((call.pass, detour.from)) else return false) else return false
  replaced = plan.changes[detour.from..detour.to]
  for position, item in row {
    if carry(detour.changes, position) != carry(replaced, position) and items.has(item) {
      return false
    }
  }

  true
}
