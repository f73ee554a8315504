// The legs of a pattern, with the positions that each one affects.
import ./change { Change }
import ./conditions { carried }
import ./legs { Leg }

// An item that starts the leg in one of the `affected` positions doesn't end it where the pattern's
// own changes would have left it.
pub data Move { leg: Leg, affected: List<Int> }

pub fn Move.call_count(self) -> Int {
  if @leg.variation is none { 0 } else { 1 }
}

// Lists the moves that can start at each point of the pattern, with the plain one first.
pub fn from_legs(legs: [List<Leg>], changes: [Change], width: Size) -> List<List<Move>> {
  claim are_moves_of(result, legs, changes)

  List.filled_by(legs.size, at => {
    legs[at].map(leg => Move { leg, affected: affected_by(leg, at, changes, width) })
  })
}

pub spec fn are_moves_of(moves: [List<Move>], legs: [List<Leg>], changes: [Change]) -> Bool {
  moves.size == legs.size and every at, choices in moves {
    choices.size == legs[at].size and every index, move in choices {
      move.leg == legs[at][index] and is_move_at(move, at, changes)
    }
  }
}

// The move lists only positions that it really affects.
pub spec fn is_move_at(move: Move, at: Int, changes: [Change]) -> Bool {
  to = if move.leg.next == 0 { changes.size } else { move.leg.next }
  every position in move.affected {
    move.leg.variation is not none
      and 0 <= at <= to <= changes.size
      and carried(move.leg.changes, position) != carried(changes[at..to], position)
  }
}

fn affected_by(leg: Leg, at: Int, changes: [Change], width: Size) -> List<Int> {
  claim is_move_at(Move { leg, affected: result }, at, changes)

  var affected = List<Int>()
  if leg.variation is none { return affected }
  replaced = changes[at..if leg.next == 0 { changes.size } else { leg.next }]
  for position in 0..width {
    if carry(leg.changes, position) != carry(replaced, position) { affected.push(position) }
  }

  affected
}

// Where these changes take the item that's at this position.
pub fn carry(changes: [Change], position: Int) -> Int {
  claim result == carried(changes, position)

  var now = position
  for change in changes { now = change.sources[now] }
  now
}
