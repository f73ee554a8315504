// The legs of a pattern, with the positions that each one affects.
import ./calls { Detour }
import ./change { Change }
import ./conditions { carried }
import ./legs { Leg, are_legs_of, from_each_point, stop_at }
import ./plan { is_well_formed }

// An item that begins the leg in one of the `affected` positions doesn't end it where the pattern's
// own changes would have left it.
pub data Move { leg: Leg, affected: List<Int> }

pub fn Move.call_count(self) -> Int {
  if @leg.variation is none { 0 } else { 1 }
}

// What a run can do at each point of a pattern, given some of its variations. The legs are kept
// bare as well as in their moves, since that's how the search for one length takes them. It has no
// use for what they affect, so `Pattern.search` doesn't spend time working that out.
pub data Repertoire { legs: List<List<Leg>>, moves: List<List<Move>> }

// No plain leg goes past `part_end`, so that a part can end there.
pub fn Repertoire.new(
  changes: [Change],
  detours: [Detour],
  width: Size,
  part_end: Size,
) -> Repertoire {
  claim if is_well_formed(changes, detours) { result.is_of(changes, detours) }
  claim stop_at(result.legs, part_end)

  all_legs = from_each_point(changes, detours, part_end)
  var moves = List<List<Move>>()
  for at, choices in all_legs {
    moves.push(choices.map(leg => Move { leg, affected: affected_by(leg, at, changes, width) }))
  }

  Repertoire { legs: all_legs, moves }
}

// Each point has its plain leg first, each variation has a leg, and each leg has its move.
pub spec fn Repertoire.is_of(self, changes: [Change], detours: [Detour]) -> Bool {
  are_legs_of(@legs, changes, detours)
    and (every choices in @legs { choices.size > 0 and choices[0].variation is none })
    and are_moves_of(@moves, @legs, changes)
}

spec fn are_moves_of(moves: [List<Move>], legs: [List<Leg>], changes: [Change]) -> Bool {
  moves.size == legs.size and every at, choices in moves {
    choices.size == legs[at].size and every index, move in choices {
      move.leg == legs[at][index] and is_move_at(move, at, changes)
    }
  }
}

// The move lists only positions that it really affects.
pub spec fn is_move_at(move: Move, at: Int, changes: [Change]) -> Bool {
  to = if move.leg.next == 0 { changes.size } else { move.leg.next }
  every position in move.affected {
    move.leg.variation is not none
      and 0 <= at <= to <= changes.size
      and carried(move.leg.changes, position) != carried(changes[at..to], position)
  }
}

fn affected_by(leg: Leg, at: Int, changes: [Change], width: Size) -> List<Int> {
  claim is_move_at(Move { leg, affected: result }, at, changes)

  var affected = List<Int>()
  if leg.variation is none { return affected }
  replaced = changes[at..if leg.next == 0 { changes.size } else { leg.next }]
  for position in 0..width {
    if carry(leg.changes, position) != carry(replaced, position) { affected.push(position) }
  }

  affected
}

// Where these changes take the item that's at this position.
pub fn carry(changes: [Change], position: Int) -> Int {
  claim result == carried(changes, position)

  var now = position
  for change in changes { now = change.sources[now] }
  now
}
