// A composition's conditions as its search sees them. Each item is its position in the opening row.
import ./moves { Move }

pub data Goal {
  moves: [List<Move>],
  shortest: Int,
  longest: Int,
  most_calls: Int,
  is_unaffected: List<Bool>,
}

pub fn Goal.opening(self) -> List<Int> { List.filled_by(@is_unaffected.size, item => item) }

// Whether this move leaves the unaffected items alone, if it's made from this row.
pub fn Goal.allows(self, move: Move, row: [Int]) -> Bool {
  move.affected.all(position => not @is_unaffected[row[position]])
}
