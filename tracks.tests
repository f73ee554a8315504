import ./calls { Detour }
import ./legs
import ./moves as all_moves
import ./notation

test "in Plain Bob, the treble has a track of its own, and the other bells share one" {
  changes = notation.parse("x16x16x16,12", 6)
  detours = [Detour { name: "bob", from: 11, to: 12, changes: notation.parse("14", 6) }]
  choices = legs.from_each_point(changes, detours)
  tracks = Tracks.new(all_moves.from_legs(choices, changes, 6), 0, 6)
  expect List.filled_by(12, at => at).filter(at => tracks.reach(at)) == [0, 11]
  at = each(0, 11)
  expect tracks.allow(at, [0, 5, 1, 3, 2, 4])
  expect not tracks.allow(at, [1, 0, 2, 3, 4, 5])
}

test "from a later start, the treble's track belongs to the item that starts where the treble is" {
  changes = notation.parse("x16x16x16,12", 6)
  detours = [Detour { name: "bob", from: 11, to: 12, changes: notation.parse("14", 6) }]
  choices = legs.from_each_point(changes, detours)
  tracks = Tracks.new(all_moves.from_legs(choices, changes, 6), 2, 6)
  at = each(0, 11)
  expect tracks.allow(at, [2, 5, 1, 3, 0, 4])
  expect not tracks.allow(at, [0, 1, 2, 3, 4, 5])
}
