// Hands out a plan's changes in order, and refuses calls that can't be made.
import ./calls { Call, CallError, Detour }
import ./change { Change }
import ./distinct { find_duplicate }
import ./plan {
  Plan, a_variation_takes_the_place, changes_are_numbered, is_well_formed, later_points_add_changes,
}

// The run has got to the pattern's change `at` on this pass. The entries are its calls in the order
// in which it reaches them, and it has made the first `made` of them.
pub type Schedule {
  pub readonly plan: Plan,
  pub readonly pass: Int,
  pub readonly at: Int,
  entries: List<Entry>,
  made: Size,
}
  claim is_well_formed(@plan.changes, @plan.detours)
  claim @plan.comes_to(@pass, @at) and 0 <= @at < @plan.changes.size and @made <= @entries.size
  claim lists_the_calls(@entries, @plan) and are_apart(@entries)
  claim every index, entry in @entries {
    if index < @made {
      is_in_order(entry.call.pass, entry.detour.to, @pass, @at)
        and @plan.reaches(entry.call, @plan.changes_before(@pass, @at).size)
    } else {
      is_in_order(@pass, @at, entry.call.pass, entry.detour.from)
    }
  }

type Entry { call: Call, detour: read Detour }

spec fn is_in_order(pass: Int, at: Int, later_pass: Int, later_at: Int) -> Bool {
  pass < later_pass or (pass == later_pass and at <= later_at)
}

spec fn is_of(entry: Entry, plan: Plan) -> Bool {
  plan.calls.has(entry.call)
    and plan.detours.has(entry.detour)
    and plan.detour(entry.call) == entry.detour
    and entry.call.name == entry.detour.name
    and plan.comes_to(entry.call.pass, entry.detour.from)
}

spec fn lists_the_calls(entries: [Entry], plan: Plan) -> Bool {
  every entry in entries { is_of(entry, plan) } and every call in plan.calls {
    any entry in entries { entry.call == call }
  }
}

spec fn are_apart(entries: [Entry]) -> Bool {
  every j, later in entries {
    every i in 0..j {
      is_in_order(entries[i].call.pass, entries[i].detour.to, later.call.pass, later.detour.from)
    }
  }
}

proof fn calls_that_are_apart_never_clash(entries: [Entry], plan: Plan) {
  spec sorted = entries.map(entry => entry.call)

  require are_apart(entries) and is_permutation(sorted, plan.calls)
  require every entry in entries { plan.detour(entry.call) == entry.detour }

  claim plan.has_no_clash()

  // Whether two calls clash doesn't depend on their order.
  permutation_all_pairs(sorted, plan.calls, (one, other) => not plan.clash(one, other))
}

pub fn Schedule.new(plan: Plan) -> Schedule fails CallError {
  require plan.changes.size > 0 and plan.detours.all(detour => detour.to <= plan.changes.size)
  require find_duplicate(plan.detours.map(detour => detour.name)) is none
  claim if succeeds {
    result.plan == plan
      and result.pass == 0
      and result.at == plan.start
      and plan.has_no_clash()
      and result.has_made_calls_within(0)
  }

  claim if fails :unknown_variation(call) { plan.calls.has(call) and plan.detour(call) is none }
  claim if fails :not_reached(call) { plan.calls.has(call) and plan.is_too_early(call) }
  claim if fails :overlap(one, other) {
    plan.clash(one, other)
      and plan.calls.has(one)
      and plan.calls.has(other)
      and (one != other or plan.calls.count_of(one) > 1)
  }

  var entries = List<Entry>()
  for index, call in plan.calls {
    invariant entries.size == index
      and every i, entry in entries { entry.call == plan.calls[i] and is_of(entry, plan) }

    detour =
      plan.detours.first_where(known => known.name == call.name) else fail :unknown_variation(call)
    if call.pass < 0 or (call.pass == 0 and detour.from < plan.start) { fail :not_reached(call) }
    entries.push(Entry { call, detour })
  }

  entries.sort_by(entry => (entry.call.pass, entry.detour.from))
  prove lists_the_calls(entries, plan)
  for index in 1..entries.size {
    if overlaps(entries[index - 1], entries[index]) {
      // The entries are sorted, so the later one begins inside the earlier.
      prove is_of(entries[index - 1], plan) and is_of(entries[index], plan)
      prove plan.clash(entries[index - 1].call, entries[index].call)
      fail :overlap(entries[index - 1].call, entries[index].call)
    }
  }

  // Without this, the proof is a long search, which an importer would have to repeat.
  proof calls_that_are_apart_never_clash(entries, plan)
  Schedule { plan, pass: 0, at: plan.start, entries, made: 0 }
}

fn overlaps(earlier: Entry, later: Entry) -> Bool {
  earlier.call.pass == later.call.pass and later.detour.from < earlier.detour.to
}

// How many changes have been handed out.
pub spec fn Schedule.count(self) -> Int { @plan.changes_before(@pass, @at).size }

// Every call that has been made begins within this many changes.
pub spec fn Schedule.has_made_calls_within(self, length: Int) -> Bool {
  every index in 0..@made {
    index < @entries.size and @plan.reaches(@entries[index].call, length)
  }
}

// Returns the changes of the variation that's called here, or else the pattern's next change.
pub fn Schedule.next_changes(edit self) -> [Change] {
  claim @plan == old @plan
  claim result.size > 0 and @count() == (old self).count() + result.size
  claim every index, change in result { @plan.change((old self).count() + index) == change }
  claim @has_made_calls_within((old self).count() + 1)
  claim (@pass == old @pass and @at > old @at) or (@pass == old @pass + 1 and @at == 0)

  spec pass = @pass
  spec at = @at
  var changes = @plan.changes[@at..@at + 1]
  if @entries.get(@made) is some(next) and next.call.pass == @pass and next.detour.from == @at {
    prove every other in @plan.detours {
      every point in at..next.detour.to {
        if @plan.replaces(other, pass, point) { other == next.detour }
      }
    }

    proof a_variation_takes_the_place(@plan, pass, next.detour, next.detour.to)
    changes = next.detour.changes
    @at = next.detour.to
    @made += 1
  } else {
    prove every other in @plan.detours { not @plan.replaces(other, pass, at) }
    @at += 1
  }

  prove @plan.changes_before(@pass, @at) == @plan.changes_before(pass, at) + changes
  proof changes_are_numbered(@plan, @pass, @at)
  if @at == @plan.changes.size {
    @at = 0
    @pass += 1
  }

  changes
}

// Fails if a call is left over, since the run then isn't the one that was asked for.
pub fn Schedule.finish(self) fails CallError {
  claim succeeds or fails :not_reached(_)
  claim if fails :not_reached(call) { @plan.calls.has(call) and not @plan.reaches(call, @count()) }
  claim every length: Int {
    if succeeds and @has_made_calls_within(length) {
      every call in @plan.calls { @plan.reaches(call, length) }
    }
  }

  if @entries.get(@made) is some(entry) {
    proof later_points_add_changes(@plan, @pass, @at, entry.call.pass, entry.detour.from)
    fail :not_reached(entry.call)
  }
}
