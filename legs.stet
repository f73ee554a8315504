// A pattern as a search sees it: stretches of changes, with a choice to make between them.
import ./calls { Detour }
import ./change { Change }

// A variation, or the pattern's own changes up to the next mark or the end of the pass. `next` is
// the point of the pattern that it leads to, which is 0 if it ends the pass.
pub data Leg { changes: [Change], next: Int, variation: Str? }

// Lists the legs that can start at each point of the pattern, with the plain one first.
pub fn from_each_point(changes: [Change], detours: [Detour]) -> List<List<Leg>> {
  var legs = List.filled_by(changes.size, _ => List<Leg>())
  for detour in detours {
    next = detour.to % changes.size
    legs[detour.from].push(Leg { changes: detour.changes, next, variation: detour.name })
  }

  var stop = changes.size
  for at in reverse 0..changes.size {
    legs[at].insert(0, Leg {
      changes: changes[at..stop],
      next: stop % changes.size,
      variation: none,
    })

    if legs[at].size > 1 { stop = at }
  }

  legs
}
