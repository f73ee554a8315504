// Where each item can be when a run has a move to choose. In most methods, one bell does the same
// work on every pass, so most of the rows that could end a run can't be reached at all.
import ./moves { Move, carry }

// Maps a point of the pattern and a position to its track. No move takes an item off its track.
pub type Tracks { track_of: Map<(Int, Int), Int> }

pub fn Tracks.new(moves: [List<Move>], width: Size) -> Tracks {
  var track_of = Map<(Int, Int), Int>(), explored = 0
  for item in 0..width {
    _ = track_of.get_or_insert((0, item), item)
    while explored < track_of.size {
      (at, position) = track_of.key_at(explored)
      for move in moves[at] {
        _ = track_of.get_or_insert((move.leg.next, carry(move.leg.changes, position)), item)
      }

      explored += 1
    }
  }

  Tracks { track_of }
}

// The points at which a run can have a move to choose.
pub fn Tracks.points(self) -> List<Int> { Set.of(@track_of.keys().map(((at, _)) => at)).keys() }

// Whether each item of this row, at this point, is on the track that it started on.
pub fn Tracks.allow(self, at: Int, row: [Int]) -> Bool {
  for position, item in row {
    if @track_of.get((at, position)) != @track_of.get((0, item)) { return false }
  }

  true
}
