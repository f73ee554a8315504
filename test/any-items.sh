#!/bin/sh
# A program that imports the package can be released, whatever its items are. If it makes no claims
# of its own, it's asked to prove none of ours, since its author couldn't mend one that failed.
. test/common/new-project.sh

cat >src/main.stet <<'END'
import local/weave { Conditions, Pattern, Variation }

type Color = red | green | blue
type Light = off | dimmed(u8) | named(Text)
data Dancer { name: Text, age: u8 }

fn braid<Item: Key + Copy + Owned>(items: [Item]) {
  pattern = Pattern.new(items, "3.1", [Variation { name: "rest", at: 1, changes: "123" }])
  run = pattern.expand(:home_within(100))
  is_found = pattern.search(6, budget: 100) is :found(_)
  wanted = Conditions { shortest: 1, longest: 6, parts: 3, unaffected: [items[0]] }
  is_composed = pattern.compose(wanted, budget: 100) is :found(_)
  Console.print("{run.verdict()} {run.path(items[0]) else []} {is_found} {is_composed}")
}

fn main() {
  braid<Int>([1, 2, 3])
  braid<Text>(["a", "b", ""])
  braid<Color>(Color.all)
  braid<Light>([:off, :dimmed(1), :named("a")])
  braid<Dancer>([7, 8, 9].map(age => Dancer { name: "Ann", age: u8(age) }))
  braid<Int?>([none, 0, 1])
  braid<(Int, Char)>([(0, 'a'), (0, 'b'), (1, 'a')])
  braid<List<u8>>([[], [0], [0, 0]])
}
END

stet release >report 2>&1 || true
grep -q '^release: passed' report || { cat report; exit 1; }
if grep '^Proved' report; then
  echo "The importer's release had to prove our claims. Is there a \`proved require\`?"
  exit 1
fi

out/main >printed
for _ in 1 2 3 4 5 6 7 8; do echo "accepted [0, 1, 2, 2, 1, 0, 0] true true"; done | diff printed -
