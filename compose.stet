// Composing to order: a search for any run that meets some conditions.
part of pattern

// All the calls, in order, and the run that they give. A ringer only writes down `part_calls`,
// which are those made during the first part, and `part_passes`, its number of laps from the start
// round to the start. A run of one part may end anywhere, so it counts each pass that it begins.
pub data Composition<Item: Key + Copy + Owned> {
  calls: List<Call>,
  run: Run<Item>,
  part_calls: List<Call>,
  part_passes: Int,
}

// `impossible` means that no calls meet the conditions. After `out_of_budget`, some still might.
pub type ComposeResult<Item: Key + Copy + Owned> =
  | found(Composition<Item>)
  | impossible
  | out_of_budget

// Looks for calls that give an accepted run and meet the conditions. The budget is the number of
// rows that it may try for the whole question, so the same question always gets the same answer. A
// range with no length from 1 to the number of orders is impossible, and takes no budget.
//
// What it finds with one of two variations, it finds with both on about ten times the budget, but
// that doesn't hold for three or more. Given one length and no other condition, it settles what
// `search` does on about five times the budget. A range or other conditions can cost more.
pub fn Pattern.compose(self, conditions: Conditions<Item>, budget: Int) -> ComposeResult<Item>
    fails ConditionError {
  // The calls that it returns give the run that it returns, which meets every condition.
  claim if succeeds and result is :found(found) {
    @expand(:changes(found.run.length()), found.calls) returns run
      and run.rows == found.run.rows
      and conditions.are_met(@plan(found.calls), found.run.rows, found.part_passes)
      and found.part_calls == @plan(found.calls).calls_within(found.part_passes)
  }

  // Whatever the start, someone who has learned one part has learned them all.
  claim if succeeds and result is :found(found) {
    has_equal_parts(@plan(found.calls), found.run.length(), conditions.parts)
  }

  // It says that there's no such run only if no calls at all would give one.
  claim if succeeds and result is :impossible {
    every called: List<Call> {
      every length: Int {
        every laps: Int {
          if @expand(:changes(length), called) returns run {
            not conditions.are_met(@plan(called), run.rows, laps)
          }
        }
      }
    }
  }

  // It refuses just the conditions that are faulty, and names a fault that they really have.
  claim fails == conditions.are_faulty(@items)
  claim if fails error { conditions.have_fault(error, @items) }

  // The only rows beyond its budget are those of the run that's returned.
  claim if succeeds {
    rows_worked_out()
      <= max(budget, 0) + if result is :found(found) { found.run.length() } else { 0 }
  }

  // It runs out only once it has worked out as many rows as the budget.
  claim if succeeds and result is :out_of_budget { rows_worked_out() >= budget }
  claim terminates

  // A refusal takes no budget, and nor does a range in which no run can be.
  claim if fails { rows_worked_out() == 0 }
  claim if succeeds
      and max(conditions.shortest, 1) > min(conditions.longest, factorial(@items.size)) {
    result is :impossible and rows_worked_out() == 0
  }

  // Nor does a range in which no length divides by the number of parts.
  claim if succeeds
      and conditions.longest / conditions.parts * conditions.parts < conditions.shortest {
    result is :impossible and rows_worked_out() == 0
  }

  conditions.check(@items)
  goal = @goal_for(conditions)
  full = @repertoire(@detours, goal)
  if goal.shortest > goal.longest {
    proof no_run_fits_an_empty_range(self, conditions, full.legs, goal)
    return :impossible
  }

  lone = @lone_repertoires(goal)
  match attempts.find_part(goal, full, lone, budget) catch _ { return :out_of_budget } {
    :impossible => {
      proof any_run_meets_the_goal(self, conditions, full, goal)
      :impossible
    }
    :found(part) => :found(@write_out(part, conditions))
  }
}

// What the conditions ask of one part. Its range is empty if no run could have a length in theirs.
fn Pattern.goal_for(self, conditions: Conditions<Item>) -> Goal {
  parts = conditions.parts
  unaffected = Set.of(conditions.unaffected)
  Goal {
    start: @start,
    parts,
    shortest: max(conditions.shortest, 1).ceil_div(parts),
    longest: min(conditions.longest, count_orders(@items.size) else Int.max_value()) / parts,
    most_calls: (conditions.most_calls else Int.max_value()) / parts,
    is_unaffected: @items.map(item => unaffected.has(item)),
  }
}

fn Pattern.repertoire(self, detours: [Detour], goal: Goal) -> Repertoire {
  Repertoire(@changes, detours, @items.size, goal.part_end())
}

// If there are just two variations, returns the pattern's repertoire with each alone. With more,
// there would be too many attempts to give each a useful share of the budget.
fn Pattern.lone_repertoires(self, goal: Goal) -> List<Repertoire> {
  if @detours.size != 2 { return [] }
  [@repertoire(@detours[..1], goal), @repertoire(@detours[1..], goal)]
}

// Repeats the first part, and checks the whole run.
fn Pattern.write_out(self, part: Part, conditions: Conditions<Item>) -> Composition<Item> {
  var called = List<Call>()
  for number in 0..conditions.parts {
    for call in part.calls {
      called.push(Call { ..call, pass: number * part.laps + call.pass })
    }
  }

  length = conditions.parts * part.length
  run = @expand(:changes(length), called) catch _ { panic("the search made an invalid call") }

  plan = Plan { changes: @changes, start: @start, detours: @detours, calls: called }
  if not audit.meets(conditions, plan, run, part.laps) {
    panic("the search found a run that doesn't meet its conditions")
  }

  proof parts_are_equal(plan, run.length(), conditions.parts, part.laps)
  part_calls = audit.first_calls(plan, part.laps)
  Composition { calls: called, run, part_calls, part_passes: part.laps }
}
