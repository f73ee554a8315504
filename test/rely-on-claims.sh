#!/bin/sh
# A program can rely on our claims for its own items. Its release then proves them again, for those
# items and without our proofs/found/.
. test/common/new-project.sh

cat >src/main.stet <<'END'
import local/weave { Pattern, Run }

fn braid<Item: Key + Copy + Owned>(items: [Item]) -> Run<Item> {
  claim if succeeds {
    every row in result.rows { row.size == items.size and every item in items { row.has(item) } }
  }

  Pattern.new(items, "3.1").expand(:passes(3))
}

fn main() {
  Console.print("{braid<Text>(["a", "b", ""]).verdict()}")
}
END

stet release
