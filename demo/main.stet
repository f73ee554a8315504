// A program that uses the package: it draws a braid, and then composes a piece for five bells.
import weave { Call, Conditions, Pattern, Run, Variation }

// Draws the rows, with the strands that join each one to the next.
fn draw(run: Run<Char>) {
  for number, row in run.rows {
    if number > 0 { Console.print("  {strands(run.rows[number - 1], row)}") }
    Console.print("  {row.map(item => "{item}").join("   ")}")
  }
}

fn strands(before: [Char], after: [Char]) -> Text {
  var line = ""
  for position, item in before {
    line.add(
      if after[position] == item {
        "|   "
      } else if after.get(position + 1) == item {
        "  X "
      } else {
        "    "
      }
    )
  }

  line.trim_end()
}

fn braid() {
  // The first change holds the third position still, and the second holds the first.
  run = Pattern.new("RGB".char_list(), "3.1").expand(:home_within(100))
  Console.print("A braid of three strands: {run.verdict()}")
  draw(run)
  Console.print("R's path is {run.path('R') else panic("R is one of the strands")}")
}

fn ring() {
  bob = Variation { name: "bob", at: 9, changes: "145" }
  plain_bob = Pattern.new([1, 2, 3, 4, 5], "5.1.5.1.5,125", [bob])

  Console.print("\nPlain Bob Doubles")
  Console.print("40 changes: {plain_bob.expand(:changes(40)).verdict()}")
  Console.print("120 changes: {plain_bob.expand(:changes(120)).verdict()}")
  with_a_bob = plain_bob.expand(:changes(40), [Call { pass: 3, name: "bob" }])
  Console.print("40 changes with a bob: {with_a_bob.verdict()}")

  for length in [120, 110] {
    answer = match plain_bob.search(length, budget: 100_000) {
      :found(solution) => solution.calls.map(call => "{call}").join(", ")
      :impossible => "no calls will do"
      :out_of_budget => "the budget ran out"
    }

    Console.print("A search for {length} changes: {answer}")
  }

  wanted = Conditions { shortest: 101, longest: 120, parts: 3, unaffected: [5] }
  if plain_bob.compose(wanted, budget: 100_000) is :found(piece) {
    calls = piece.part_calls.map(call => "{call}").join(", ")
    Console.print("In three parts of {piece.part_passes} passes, with 5 unaffected: {calls}")
  }
}

fn main() {
  braid()
  ring()
}
