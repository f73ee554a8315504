// A pattern as a search sees it: stretches of changes, with a choice to make between them.
part proofs/legs

import ./calls { Detour }
import ./change { Change }
import ./distinct { is_distinct }
import ./orders { factorial, is_order_of, orders_run_out }
import ./plan {
  Plan, a_variation_takes_the_place, changes_are_numbered, is_well_formed, keeps_to, leads_to,
}
import ./run { is_round_trip }

// A variation, or the pattern's own changes up to the next mark or the end of the pass. `next` is
// the point of the pattern that it leads to, which is 0 if it ends the pass.
pub data Leg { changes: [Change], next: Int, variation: Str? } where changes.size > 0

// Lists the legs that can begin at each point of the pattern, with the plain one first. No plain
// leg goes past `part_end`, so that a part can end there.
pub fn from_each_point(
  changes: [Change],
  detours: [Detour],
  part_end: Size = 0,
) -> List<List<Leg>> {
  claim if is_well_formed(changes, detours) { are_legs_of(result, changes, detours) }
  claim every choices in result { choices.size > 0 and choices[0].variation is none }
  claim stop_at(result, part_end)

  var legs = List.filled_by(changes.size, _ => List<Leg>())
  for detour in detours {
    next = detour.to % changes.size
    legs[detour.from].push(Leg { changes: detour.changes, next, variation: detour.name })
  }

  var stop = changes.size
  for at in reverse 0..changes.size {
    invariant not (at <= part_end < stop)
    invariant every detour in detours {
      detour.from < legs.size
        and not (at <= detour.from < stop)
        and any leg in legs[detour.from] { is_leg_of(leg, detour, changes.size) }
    }

    legs[at].insert(0, Leg {
      changes: changes[at..stop],
      next: stop % changes.size,
      variation: none,
    })

    if legs[at].size > 1 or at == part_end { stop = at }
  }

  legs
}

// Each point has its plain leg first, and each variation has a leg at its mark.
pub spec fn are_legs_of(legs: [List<Leg>], changes: [Change], detours: [Detour]) -> Bool {
  legs.size == changes.size
    and (every at, choices in legs {
      choices.size > 0 and is_plain_leg(choices[0], at, changes, detours)
    })
    and every detour in detours {
      detour.from < legs.size
        and any leg in legs[detour.from] { is_leg_of(leg, detour, changes.size) }
    }
}

// No plain leg goes past this point.
pub spec fn stop_at(legs: [List<Leg>], point: Int) -> Bool {
  every at, choices in legs {
    choices.size > 0 and not (at < point < at + choices[0].changes.size)
  }
}

spec fn is_plain_leg(leg: Leg, at: Int, changes: [Change], detours: [Detour]) -> Bool {
  to = at + leg.changes.size
  0 <= at < to <= changes.size
    and leg.changes == changes[at..to]
    and leg.next == to % changes.size
    and every detour in detours { not (at < detour.from < to) }
}

spec fn is_leg_of(leg: Leg, detour: Detour, pattern_length: Int) -> Bool {
  pattern_length > 0 and leg.changes == detour.changes and leg.next == detour.to % pattern_length
}

// Some legs from this start give an accepted run of this length, of the numbers below `width`.
pub spec fn can_be_found(legs: [List<Leg>], start: Int, width: Int, length: Int) -> Bool {
  any rows: List<List<Int>> {
    is_wanted(rows, range_list(0, width), length) and can_give(legs, rows, 0, start)
  }
}

// The rows of a run that a search would be right to find, if its legs can give them.
pub spec fn is_wanted(rows: [List<Int>], opening: [Int], length: Int) -> Bool {
  length > 0 and rows.size == length + 1 and rows[0] == opening and is_round_trip(rows)
}

// Some choice of legs gives the rest of these rows, from the one of this number and this point of
// the pattern. The last leg may be cut short.
pub spec fn can_give(legs: [List<Leg>], rows: [List<Int>], number: Int, at: Int) -> Bool {
  0 <= at < legs.size and any leg in legs[at] { can_give_by(legs, rows, number, leg) }
}

// The same, if the first of those legs is this one.
pub spec fn can_give_by(legs: [List<Leg>], rows: [List<Int>], number: Int, leg: Leg) -> Bool {
  decreases rows.size - number

  if leg.changes.size == 0 or not gives(leg.changes, rows, number) { return false }
  end = number + leg.changes.size
  end >= rows.size - 1
    or (0 <= leg.next < legs.size
      and any next in legs[leg.next] { can_give_by(legs, rows, end, next) })
}

// These changes lead on from the row of this number, for as long as there are rows.
pub spec fn gives(changes: [Change], rows: [List<Int>], number: Int) -> Bool {
  0 <= number < rows.size - 1 and every index, change in changes {
    if number + index < rows.size - 1 {
      leads_to(rows[number + index], change, rows[number + index + 1])
    }
  }
}
