// Lists the positions that stay still at each change, counted from 1 as in the notation.
fn still(notation: Str, width: Size) -> List<List<Int>> {
  parse(notation, width).map(change => {
    var positions = List<Int>()
    for position, source in change.sources {
      if source == position { positions.push(position + 1) }
    }

    positions
  })
}

test "crosses, dots and spaces separate changes" {
  expect still("x14-12X", 4) == [[], [1, 4], [], [1, 2], []]
  expect still(" 5.1 . 125\n3.", 5) == [[5], [1], [1, 2, 5], [3]]
}

test "the first and last positions may be left out" {
  expect still("4.1.2.3.34.25", 6) == [[1, 4], [1, 6], [1, 2], [3, 6], [3, 4], [1, 2, 5, 6]]
  expect still("2.3.4", 5) == [[1, 2, 5], [3], [1, 4, 5]]
}

test "positions past the ninth have symbols, and any position can be a number" {
  expect still("90et", 12) == [[9, 10, 11, 12]]
  expect still("1D", 16) == [[1, 16]]
  expect still("Z", 33) == [[33]]
  expect still("1(40).(99)(100)", 100) == [[1, 40], [99, 100]]
}

test "blocks between commas are mirrored around their last change" {
  expect still("x14x14,12", 4) == still("x14x14x14x12", 4)
  expect still("3,1.5.1.5.1", 5) == still("3.1.5.1.5.1.5.1.5.1", 5)
}

test "a block can say whether it's mirrored" {
  expect still("&3.1.5", 5) == still("3.1.5.1.3", 5)
  expect still("&x14, +12.34", 4) == still("x14x12.34", 4)
  expect still("& x14, + 12.34", 4) == still("x14x12.34", 4)
}

test "a mistake is reported with its offset" {
  (notation, offset, reason) = each(
    ("", 0, Reason.no_changes),
    ("x16,", 4, Reason.no_changes),
    ("&,12", 1, Reason.no_changes),
    ("x1?", 2, Reason.unknown_symbol),
    ("xé", 1, Reason.unknown_symbol),
    ("x&16", 1, Reason.unknown_symbol),
    ("(12", 0, Reason.unknown_symbol),
    ("(-1)", 0, Reason.unknown_symbol),
    ("(1 )", 0, Reason.unknown_symbol),
    ("()", 0, Reason.unknown_symbol),
    ("x18", 2, Reason.no_such_position),
    ("(0)", 0, Reason.no_such_position),
    ("(9223372036854775807)", 0, Reason.no_such_position),
    ("(9223372036854775808)", 0, Reason.no_such_position),
    ("1(99999999999999999999999)", 1, Reason.no_such_position),
    ("3412", 2, Reason.not_ascending),
    ("11", 1, Reason.not_ascending),
    ("x.13", 2, Reason.unpaired_position),
  )

  expect parse(notation, 6) fails NotationError { notation, offset, reason }
}

test "a cross is refused on an odd number of items, since either end could stay still" {
  expect parse("5x", 5) fails NotationError { offset: 1, reason: :unpaired_position, .. }
}

test "any text is read or refused" (notation: Text, width: u8) {
  _ = parse(notation, width) catch e {
    expect 0 <= e.offset <= notation.size
    return
  }
}

test "every change on up to eight items reads back as it was written" {
  width = each(1..=8)
  for mask in 1..1 << width {
    positions = List.filled_by(width, i => i + 1).filter(place => ((mask >> (place - 1)) & 1) == 1)
    _ = Change.new(width, Set.of(positions.map(place => place - 1))) catch _ { continue }
    expect still(positions.map(place => "{place}").join(""), width) == [positions]
    expect still(positions.map(place => "({place})").join(""), width) == [positions]
  }
}
