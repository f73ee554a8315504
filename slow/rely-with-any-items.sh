#!/bin/sh
# A program can rely on our claims about runs and searches, whatever its items are. From an empty
# cache this takes two minutes of CPU, so the gate doesn't run it. Run it from the package's folder
# after you change a proof.
. test/common/new-project.sh

cat >src/main.stet <<'END'
import local/weave { Call, ComposeResult, Conditions, Pattern, Run, SearchResult }

type Color = red | green | blue
data Dancer { name: Text, age: u8 }

fn braid<Item: Key + Copy + Owned>(items: [Item]) -> Run<Item> {
  claim if succeeds {
    every row in result.rows { row.size == items.size and every item in items { row.has(item) } }
  }

  Pattern.new(items, "3.1").expand(:passes(3))
}

fn follow<Item: Key + Copy + Owned>(run: Run<Item>, item: Item) -> List<Int>? {
  claim if result is some(places) {
    every row in 1..places.size { places[row - 1] - 1 <= places[row] <= places[row - 1] + 1 }
  }

  run.path(item)
}

fn compose<Item: Key + Copy + Owned>(pattern: Pattern<Item>, length: Int) -> SearchResult<Item> {
  claim if result is :found(solution) { solution.run.verdict() is :accepted }
  claim if result is :impossible {
    every calls: List<Call> {
      if pattern.expand(:changes(length), calls) returns run and run.verdict() returns verdict {
        verdict is not :accepted
      }
    }
  }

  pattern.search(length, budget: 100)
}

fn order<Item: Key + Copy + Owned>(pattern: Pattern<Item>, wanted: Conditions<Item>) -> ComposeResult<Item> {
  claim if succeeds and result is :found(piece) {
    piece.run.verdict() is :accepted and wanted.shortest <= piece.run.length() <= wanted.longest
  }

  pattern.compose(wanted, budget: 100)
}

fn use<Item: Key + Copy + Owned>(items: [Item]) {
  is_found = compose(Pattern.new(items, "3.1"), 6) is :found(_)
  _ = order(Pattern.new(items, "3.1"), Conditions<Item> { shortest: 1, longest: 6 })
  Console.print("{follow(braid(items), items[0]) else []} {is_found}")
}

fn main() {
  use<Text>(["a", "b", ""])
  use<Color>(Color.all)
  use<Dancer>([7, 8, 9].map(age => Dancer { name: "Ann", age: u8(age) }))
  use<Int?>([none, 0, 1])
  use<List<u8>>([[], [0], [0, 0]])
}
END

stet release
