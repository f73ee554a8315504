import ./samples

test "in Plain Bob, the treble has a track of its own, and the other bells share one" {
  sample = samples.of_method(:plain_bob_minor, "bob")
  tracks = Tracks.new(sample.repertoire().moves, 0, 6)
  expect List.filled_by(12, at => at).filter(at => tracks.reach(at)) == [0, 11]
  at = each(0, 11)
  expect tracks.allow(at, [0, 5, 1, 3, 2, 4])
  expect not tracks.allow(at, [1, 0, 2, 3, 4, 5])
}

test "from a later start, the treble's track belongs to the item that starts where the treble is" {
  sample = samples.of_method(:plain_bob_minor, "bob")
  tracks = Tracks.new(sample.repertoire().moves, 2, 6)
  at = each(0, 11)
  expect tracks.allow(at, [2, 5, 1, 3, 0, 4])
  expect not tracks.allow(at, [0, 1, 2, 3, 4, 5])
}
