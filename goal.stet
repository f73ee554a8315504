// A composition's conditions as its search sees them. The items are the numbers below `width`.
import ./legs { Leg }

pub data Goal { legs: [List<Leg>], width: Size, shortest: Int, longest: Int }

pub fn Goal.opening(self) -> List<Int> { List.filled_by(@width, item => item) }
