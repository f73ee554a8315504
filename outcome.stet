// What either kind of search comes to.
import ./calls { Call }

// The first part of a run, which may be all of it. A run of one part may end anywhere, so it counts
// a lap for each pass that it begins.
pub data Part { calls: List<Call>, laps: Int, length: Int }

pub type Outcome = found(Part) | impossible
