// Some items, the changes that they repeat, and the variations that can be called on the way.
part compose, proofs/compose, proofs/pattern

import ./attempts
import ./audit
import ./budget { Budget }
import ./calls { Call, CallError, Detour }
import ./change { Change, rows_worked_out }
import ./conditions {
  ConditionError, Conditions, calls_before, has_equal_parts, leaves_alone, parts_are_equal,
  the_parts_share_the_calls, the_parts_share_the_changes,
}
import ./distinct { find_duplicate, is_distinct, is_repeat }
import ./goal { Goal, Whole, the_first_part_meets_the_goal }
import ./legs { Leg, can_be_found }
import ./moves { Repertoire }
import ./notation { NotationError }
import ./orders { count_orders, factorial }
import ./outcome { Part }
import ./plan { Plan, fits_in_code, is_well_formed, keeps_to }
import ./run { Run, is_round_trip }
import ./schedule { Schedule }
import ./search
import ./until { Until, ends_as_asked, ends_midway, may_go_on }

pub type Pattern<Item: Key + Copy + Owned> {
  pub readonly items: List<Item>,
  changes: List<Change>,
  start: Size,
  detours: List<Detour>,
}
  claim is_distinct(@items)
  claim is_well_formed(@changes, @detours) and @start < @changes.size
  claim every change in @changes { change.sources.size == @items.size }
  claim every detour in @detours {
    every change in detour.changes { change.sources.size == @items.size }
  }

// Changes that can be called in place of the pattern's own, from the pattern's change number
// `at`, counted from 0. They replace as many changes as they have, unless `replaces` says
// otherwise.
pub data Variation { name: Text, at: Int, changes: Text, replaces: Int? = none }

// A faulty variation is given by its name.
pub type PatternError =
  | no_items
  | duplicate_item(Int)
  | bad_notation(NotationError)
  | duplicate_variation(Text)
  | misplaced_variation(Text)
  | misplaced_start(Int)

PatternError is Shown {
  fn text(self) -> Text {
    match self {
      :no_items => "a pattern needs at least one item"
      :duplicate_item(index) => "item {index} is the same as an earlier one"
      :bad_notation(error) => "bad notation {error}"
      :duplicate_variation(name) => "two variations are named \"{name}\""
      :misplaced_variation(name) =>
        "\"{name}\" has to replace one or more changes, all within the pattern"
      :misplaced_start(start) =>
        "the start has to be 0 or more and below the pattern's length, and not {start}"
    }
  }
}

// The items are given in their opening order, and the changes in place notation. Runs begin with
// the change number `start`, counted from 0, and their pass 0 is the rest of the pattern from
// there.
pub fn Pattern.new(
  items: [Item],
  changes: Str,
  variations: [Variation] = [],
  start: Int = 0,
) -> Pattern<Item> fails PatternError {
  claim if succeeds {
    result.items == items
      and notation.parse(changes, items.size) returns parsed
      and result.changes == parsed
      and result.length() == parsed.size
      and result.start == start
  }

  claim if succeeds {
    result.detours.size == variations.size and every index, variation in variations {
      variation.reads_as(result.detours[index], items.size)
    }
  }

  // Each refusal is true. Together they say that a good pattern is accepted if its notation is.
  claim (fails :no_items) == items.is_empty()
  claim if fails :duplicate_item(index) { is_repeat(items, index) }
  claim if fails :duplicate_variation(name) {
    any j, later in variations {
      later.name == name and any i in 0..j { variations[i].name == name }
    }
  }

  claim if fails :misplaced_variation(name) {
    notation.parse(changes, items.size) returns parsed and any variation in variations {
      variation.name == name and variation.is_misplaced(items.size, parsed.size)
    }
  }

  claim if fails :misplaced_start(given) {
    given == start
      and notation.parse(changes, items.size) returns parsed
      and not (0 <= start < parsed.size)
  }

  claim if fails :bad_notation(error) {
    notation.parse(changes, items.size) fails error
      or any variation in variations { notation.parse(variation.changes, items.size) fails error }
  }

  if items.is_empty() { fail :no_items }
  if find_duplicate(items) is some(index) { fail :duplicate_item(index) }
  if find_duplicate(variations.map(variation => variation.name)) is some(index) {
    fail :duplicate_variation(variations[index].name)
  }

  plain = parse(changes, items.size)
  detours = variations.map(variation => variation.detour(items.size, plain.size))
  if not (0 <= start < plain.size) { fail :misplaced_start(start) }
  Pattern { items, changes: plain, start, detours }
}

spec fn Variation.reads_as(self, detour: Detour, width: Size) -> Bool {
  notation.parse(@changes, width) returns parsed
    and detour.changes == parsed
    and detour.name == @name
    and detour.from == @at
    and detour.to == @at + (@replaces else detour.changes.size)
}

spec fn Variation.is_misplaced(self, width: Size, pattern_length: Int) -> Bool {
  notation.parse(@changes, width) returns parsed
    and not (0 <= @at < @at + (@replaces else parsed.size) <= pattern_length)
}

fn Variation.detour(self, width: Size, pattern_length: Size) -> Detour fails PatternError {
  claim if succeeds { @reads_as(result, width) and result.to <= pattern_length }
  claim if fails :misplaced_variation(name) {
    name == @name and @is_misplaced(width, pattern_length)
  }

  changes = parse(@changes, width)
  replaced = @replaces else changes.size
  if @at < 0 or not (1 <= replaced <= pattern_length - @at) { fail :misplaced_variation(@name) }
  Detour { name: @name, from: @at, to: @at + replaced, changes }
}

fn parse(changes: Str, width: Size) -> List<Change> fails PatternError {
  notation.parse(changes, width) catch error { fail :bad_notation(error) }
}

// The number of changes in one pass through the pattern.
pub fn Pattern.length(self) -> Size { @changes.size }

// For claims only. `expand` builds its own, so that one slip can't change both.
internal spec fn Pattern.plan(self, called: [Call]) -> Plan {
  Plan { changes: @changes, start: @start, detours: @detours, calls: called }
}

pub type ExpandError = too_short | bad_call(CallError)

ExpandError is Shown {
  fn text(self) -> Text {
    match self {
      :too_short => "a run needs at least one change"
      :bad_call(error) => "{error}"
    }
  }
}

// Repeats the pattern from its start and the opening row, with the variations that are called, in
// any order. The run may have repeats or fail to come home, so ask for its verdict.
pub fn Pattern.expand(self, until: Until, called: [Call] = []) -> Run<Item> fails ExpandError {
  spec plan = @plan(called)

  // The rows are those that the pattern and the calls stand for.
  claim if succeeds {
    result.rows[0] == @items
      and keeps_to(result.rows, plan)
      and ends_as_asked(result.rows, until, plan)
  }

  // No call is ignored.
  claim if succeeds {
    plan.has_no_clash() and every call in called { plan.reaches(call, result.length()) }
  }

  // Each refusal is true. Together they say that a good request is never refused.
  claim (fails :too_short)
    == (until is :changes(count) | :passes(count) | :home_within(count) and count < 1)
  claim if fails :bad_call(:unknown_variation(call)) {
    called.has(call) and plan.detour(call) is none
  }

  claim if fails :bad_call(:overlap(one, other)) {
    plan.clash(one, other)
      and called.has(one)
      and called.has(other)
      and (one != other or called.count_of(one) > 1)
  }

  // The run that was asked for begins after the call, or ends before it gets there.
  claim if fails :bad_call(:not_reached(call)) {
    called.has(call)
      and (plan.is_too_early(call) or any rows: List<List<Item>> {
        rows.first() == @items
          and keeps_to(rows, plan)
          and ends_as_asked(rows, until, plan)
          and not plan.reaches(call, rows.size - 1)
      })
  }

  claim if succeeds { rows_worked_out() == result.length() }

  if until.count() < 1 { fail :too_short }
  var schedule = Schedule.new(Plan {
    changes: @changes,
    start: @start,
    detours: @detours,
    calls: called,
  }) catch error {
    fail :bad_call(error)
  }

  var run = Run.begin(@items), has_ended = false
  while not has_ended {
    decreases (
      until.count() - if until is :passes(_) { schedule.pass } else { run.length() },
      @changes.size - schedule.at,
    )
    invariant schedule.plan == plan and keeps_to(run.rows, plan)
    invariant has_ended or (run.length() == schedule.count() and may_go_on(run.rows, until))
    invariant if has_ended { ends_as_asked(run.rows, until, plan) }
    invariant run.length() <= schedule.count() and schedule.has_made_calls_within(run.length())
    invariant if until is :passes(count) and not has_ended { schedule.pass < count }

    spec earlier = run.length()
    for index, change in schedule.next_changes() {
      invariant run.length() == earlier + index and keeps_to(run.rows, plan)
      invariant may_go_on(run.rows, until) and not has_ended

      run.add(change)
      has_ended = ends_midway(until, run)
      if has_ended { break }
    }

    if until == :passes(schedule.pass) { has_ended = true }
  }

  schedule.finish() catch error { fail :bad_call(error) }
  run
}

// The calls that a search found, in order, and the run that they give.
pub data Solution<Item: Key + Copy + Owned> { calls: List<Call>, run: Run<Item> }

// `impossible` means that no calls give such a run. After `out_of_budget`, some still might.
pub type SearchResult<Item: Key + Copy + Owned> = found(Solution<Item>) | impossible | out_of_budget

// Looks for calls that give an accepted run of exactly this many changes. The budget is the number
// of rows that the search may try, so the same question always gets the same answer. A length
// above the number of orders of the items is impossible, and takes no budget.
pub fn Pattern.search(self, length: Int, budget: Int) -> SearchResult<Item> {
  claim if result is :found(solution) {
    solution.run.rows[0] == @items
      and solution.run.length() == length
      and is_round_trip(solution.run.rows)
  }

  // The calls that it returns give the run that it returns.
  claim if result is :found(solution) {
    @expand(:changes(length), solution.calls) returns run and run.rows == solution.run.rows
  }

  // It says that there's no such run only if no calls at all would give one.
  claim if result is :impossible {
    every called: List<Call> {
      if @expand(:changes(length), called) returns run { not is_round_trip(run.rows) }
    }
  }

  // It says so at once if the items have too few orders, whatever the budget.
  claim if length > factorial(@items.size) { result is :impossible and rows_worked_out() == 0 }

  // It's given the whole budget, and runs out only when that can't pay for a step.
  claim before Budget.new(rows) { rows == budget }
  claim if result is :out_of_budget { Budget.spend failed _ }

  // Whatever it says that its steps cost, it never gives up before it has really worked out half as
  // many rows as the budget.
  claim if result is :out_of_budget { 2 * rows_worked_out() >= budget }

  claim terminates

  // The only rows beyond the budget are those of the run that's returned.
  claim if succeeds {
    rows_worked_out() <= max(budget, 0) + if result is :found(_) { length } else { 0 }
  }

  choices = legs.from_each_point(@changes, @detours)
  answer = search.find_calls(choices, @start, @items.size, length, budget) catch _ {
    return :out_of_budget
  }

  match answer {
    :impossible => {
      proof a_search_would_find_any_run(self, choices, length)
      :impossible
    }
    :found(found) => {
      // What the search finds isn't proved, so it's put to the same test as any other run.
      run = @expand(:changes(length), found.calls) catch _ {
        panic("the search made an invalid call")
      }

      if run.verdict() is not :accepted { panic("the search found a run that isn't accepted") }
      :found(Solution { calls: found.calls, run })
    }
  }
}
