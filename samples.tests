// Patterns in the form that the modules inside the package take, for the tests beside them.
import ./calls { Call, Detour }
import ./change { Change }
import ./legs { Leg }
import ./moves { Repertoire }
import ./notation
import ./plan { Plan }
import ./tests/helpers { Method }

// Legs, repertoires and plans all borrow their changes, so a sample has to outlive them.
pub data Sample { width: Size, changes: List<Change>, detours: List<Detour> }

// Each variation is its name, the points that it goes from and to, and its changes.
fn Sample.new(width: Size, changes: Str, variations: [(Str, Int, Int, Str)]) -> Sample {
  detours = variations.map(((name, from, to, written)) => {
    Detour { name, from, to, changes: notation.parse(written, width) }
  })

  Sample { width, changes: notation.parse(changes, width), detours }
}

pub fn Sample.legs(self) -> List<List<Leg>> { legs.from_each_point(@changes, @detours) }

pub fn Sample.repertoire(self) -> Repertoire { Repertoire(@changes, @detours, @width, part_end: 0) }

pub fn Sample.plan(self, start: Size, calls: [Call]) -> Plan {
  Plan { changes: @changes, start, detours: @detours, calls }
}

// The method, with the variations that these words name.
pub fn of_method(method: Method, names: Str) -> Sample {
  end = notation.parse(method.changes, method.width).size
  variations = names.words().map(name => (name, method.at, end, method.variation(name)))
  Sample(method.width, method.changes, variations)
}

// Four items with no variations, which come home after eight changes.
pub fn plain_hunt() -> Sample { Sample(4, "x14", []) }

// Any even number of items, with a bob at every second change.
pub fn hunt_with_a_bob(width: Size) -> Sample { Sample(width, "x1", [("bob", 1, 2, "12")]) }

// Four items, with two variations that overlap. One shortens a pass, and the other lengthens it.
pub fn uneven() -> Sample {
  Sample(4, "x14x12", [("short", 1, 4, "34"), ("long", 2, 3, "12.34")])
}

pub fn every_row_of_four() -> List<List<Int>> {
  var rows = List<List<Int>>(), row: List<Int> = [0, 1, 2, 3]
  for change in notation.parse("x14x14x14x12".repeat(3), 4) {
    row = change.apply(row)
    rows.push(row)
  }

  rows
}
