import weave { Pattern, Variation }

pub fn bells(count: Size) -> List<Char> { "1234567890ET"[..count].char_list() }

pub fn spelled(row: [Char]) -> Text { row.map(bell => "{bell}").join("") }

// Plain Bob on an even number of bells, with its usual bob and single at the last change.
pub fn plain_bob(count: Size, start: Int = 0) -> Pattern<Char> {
  at = 2 * count - 1
  calls = [
    Variation { name: "bob", at, changes: "14" },
    Variation { name: "single", at, changes: "1234" },
  ]

  Pattern.new(bells(count), "x1".repeat(count / 2) + ",2", calls, start)
}

// Plain Bob on five bells, with only its bob.
pub fn doubles(start: Int = 0) -> Pattern<Char> {
  Pattern.new(bells(5), "5.1.5.1.5,125", [Variation { name: "bob", at: 9, changes: "145" }], start)
}

// Plain Bob on seven bells, with its bob and its single.
pub fn triples(start: Int = 0) -> Pattern<Char> {
  calls = [
    Variation { name: "bob", at: 13, changes: "147" },
    Variation { name: "single", at: 13, changes: "12347" },
  ]

  Pattern.new(bells(7), "7.1.7.1.7.1.7,127", calls, start)
}

// Those of the usual calls that are named, in that order, at this point.
fn usual_calls(names: [Str], at: Int) -> List<Variation> {
  names.map(name => Variation { name, at, changes: if name == "bob" { "14" } else { "1234" } })
}

// Cambridge on eight bells, by default with only its bob.
pub fn cambridge_major(calls: [Str] = ["bob"]) -> Pattern<Char> {
  Pattern.new(bells(8), "x38x14x1258x36x14x58x16x78,12", usual_calls(calls, 31))
}

// Cambridge on twelve bells, by default with its bob and its single.
pub fn cambridge_maximus(start: Int = 0, calls: [Str] = ["bob", "single"]) -> Pattern<Char> {
  changes = "x3Tx14x125Tx36x147Tx58x169Tx70x18x9Tx10xET,12"
  Pattern.new(bells(12), changes, usual_calls(calls, 47), start)
}

// Grandsire on an odd number of bells, whose calls replace the last two changes.
pub fn grandsire(count: Size, start: Int = 0) -> Pattern<Char> {
  at = 2 * count - 2
  Pattern.new(
    bells(count),
    "3,1" + ".({count}).1".repeat(count / 2),
    [
      Variation { name: "bob", at, changes: "3.1" },
      Variation { name: "single", at, changes: "3.123" },
    ],
    start,
  )
}
