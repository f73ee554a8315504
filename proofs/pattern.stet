// Why a search, which weaves numbers, can speak for a pattern of any items.
part of pattern

proof fn a_search_would_find_any_run<Item: Key + Copy + Owned>(
  pattern: Pattern<Item>,
  choices: [List<Leg>],
  length: Int,
) {
  require legs.are_legs_of(choices, pattern.changes, pattern.detours)
  claim every called: List<Call> {
    if pattern.expand(:changes(length), called) returns run and is_round_trip(run.rows) {
      can_be_found(choices, pattern.start, pattern.items.size, length)
    }
  } by {
    a_search_would_find(
      choices,
      pattern.plan(called),
      pattern.expand(:changes(length), called).rows,
    )
  }
}

// The rows are a run of this plan, as `expand` makes them.
spec fn is_run_of<Item: Exact>(rows: [List<Item>], plan: Plan, choices: [List<Leg>]) -> Bool {
  is_well_formed(plan.changes, plan.detours)
    and legs.are_legs_of(choices, plan.changes, plan.detours)
    and plan.has_no_clash()
    and rows.size > 1
    and keeps_to(rows, plan)
    and is_distinct(rows[0])
    and fits_in_code(rows)
}

proof fn a_search_would_find<Item: Key + Copy + Owned>(
  choices: [List<Leg>],
  plan: Plan,
  rows: [List<Item>],
) {
  require is_run_of(rows, plan, choices) and is_round_trip(rows)
  claim can_be_found(choices, plan.start, rows[0].size, rows.size - 1)

  run = numbered(rows)
  numbering_keeps_the_run(plan, rows)
  legs.legs_give_every_plan(choices, plan, run, 0, plan.start)
}

proof fn numbering_keeps_the_run<Item: Exact>(plan: Plan, rows: [List<Item>]) {
  spec run = numbered(rows)

  require rows.size > 1 and keeps_to(rows, plan) and is_round_trip(rows) and is_distinct(rows[0])

  claim run.size == rows.size and every number, row in rows {
    run[number].size == row.size
      and every position, item in row { rows[0].get(run[number][position]) == item }
  }

  claim every row in run {
    row.size == rows[0].size and every item in row { 0 <= item < row.size }
  }

  claim run[0] == range_list(0, rows[0].size) and keeps_to(run, plan) and is_round_trip(run)

  prove every number in 0..rows.size { is_made_of(rows[number], rows[0]) } by {
    no_stranger_gets_in(rows, plan, number)
  }

  prove every number, row in rows {
    run[number].size == row.size
      and every position, item in row { rows[0].get(run[number][position]) == item }
  }

  prove every j in 0..rows.size {
    every i in 0..j { (run[i] == run[j]) == (rows[i] == rows[j]) }
  }
}

// Each item is replaced by its position in the opening row.
spec fn numbered<Item: Exact>(rows: [List<Item>]) -> [List<Int>] {
  opening = rows.first() else return []
  rows.map(row => row.map(item => opening.find(item) else 0))
}

spec fn is_made_of<Item: Exact>(row: [Item], items: [Item]) -> Bool {
  every item in row { items.has(item) }
}

proof fn no_stranger_gets_in<Item: Exact>(rows: [List<Item>], plan: Plan, number: Int) {
  require keeps_to(rows, plan) and 0 <= number < rows.size
  claim is_made_of(rows[number], rows[0])

  if number > 0 { no_stranger_gets_in(rows, plan, number - 1) }
}
