// What either kind of search comes to.
import ./calls { Call }

// The first part of a run, which may be all of it.
pub data Part { calls: List<Call>, passes: Int, length: Int }

pub type Outcome = found(Part) | impossible
