// Where each item can be when a run has a move to choose. In most methods, one bell does the same
// work on every pass, so most of the rows that could end a run can't be reached at all.
import ./moves { Move, carry }

// No move takes an item off its track. The one that goes through a position at a point of the
// pattern is track_of[point * width + position], or none if a run has no move to choose there.
// Each item stays on the one that `item_tracks` gives it.
pub type Tracks { width: Size, track_of: List<Int?>, item_tracks: List<Int?> } where width > 0

pub fn Tracks.new(moves: [List<Move>], start: Size, width: Size) -> Tracks {
  var track_of = List<Int?>.filled(moves.size * width, none)
  for item in 0..width {
    var waiting: List<(Int, Int)> = [(0, item)]
    while waiting.size > 0 {
      decreases (track_of.count(track => track is none), waiting.size)

      (at, position) = waiting.remove(waiting.size - 1)
      index = at * width + position
      if track_of[index] is not none { continue }
      track_of[index] = item
      for move in moves[at] {
        waiting.push((move.leg.next, carry(move.leg.changes, position)))
      }
    }
  }

  // A run may never have a move to choose at its start again, so the tracks can't be traced from
  // there. Its first move puts each item on one.
  first = moves[start][0].leg
  item_tracks =
    List.filled_by(width, item => track_of[first.next * width + carry(first.changes, item)])
  Tracks { width, track_of, item_tracks }
}

// Whether a run can have a move to choose at this point, on a whole pass.
pub fn Tracks.reach(self, at: Int) -> Bool { @track_of[at * @width] is not none }

// Whether each item of this row, at this point, is on the track that it started on.
pub fn Tracks.allow(self, at: Int, row: [Int]) -> Bool {
  for position, item in row {
    if @track_of[at * @width + position] != @item_tracks[item] { return false }
  }

  true
}
