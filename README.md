# weave

A Stet package that expands a short pattern of neighbor swaps into a long run of distinct orderings, as in change ringing. The same patterns can drive braids, dances and lighting chases. It traces each item's path, finds repeated rows, and searches for the variations that give a run of the length you want.

Add it to your project with `stet add PATH/TO/THIS/FOLDER local/weave`.

```stet
import local/weave { Call, Pattern, Variation }

fn main() {
  // Three dancers. First the third position stays still, then the first, and so on.
  hey = Pattern.new(["Ann", "Bo", "Cy"], "3.1").expand(:home_within(100))
  Console.print(hey.rows[1].join(" "))       // Bo Ann Cy
  Console.print("{hey.path("Ann") else []}") // [0, 1, 2, 2, 1, 0, 0]
  Console.print("{hey.verdict()}")           // accepted

  // Five bells. A bob, when it's called, replaces the last of the pattern's ten changes.
  bob = Variation { name: "bob", at: 9, changes: "145" }
  bells = Pattern.new([1, 2, 3, 4, 5], "5.1.5.1.5,125", [bob])
  touch = bells.expand(:passes(8), [Call { pass: 7, name: "bob" }])
  Console.print("{touch.verdict()}")         // rejected: row 40 repeats row 0

  match bells.search(120, budget: 100_000) {
    :found(solution) => for call in solution.calls { Console.print("{call}") } // bob on pass 3, 7, 11
    :impossible => Console.print("no calls give that length")
    :out_of_budget => Console.print("try a larger budget")
  }
}
```

demo/main.stet is a longer program, which also draws a braid.

## Calls

A *row* is one ordering of the items, a *change* leads from one row to the next, and a *pass* is one time through the pattern. A run's length is its number of changes. In code, rows, passes, changes and positions all count from 0. Only the notation counts from 1.

| Call | What it does |
|-|-|
| `Pattern.new(items, changes, variations)` | Reads a pattern. The items can be of any type that can be a Map's key, and have to differ. The variations are optional. |
| `Variation { name, at, changes, replaces }` | Changes that can be called in place of the pattern's own, from its change `at`. They replace as many as they have, unless `replaces` is given. |
| `pattern.expand(until, calls)` | Returns the run. `until` is `:changes(n)`, `:passes(n)`, or `:home_within(n)`, which stops at the first return or after n changes. The calls are optional. |
| `pattern.search(length, budget)` | Returns `:found` with the `calls` and the `run`, `:impossible`, or `:out_of_budget`. |
| `run.rows`, `run.length()` | The rows, from the opening one to the last, and the number of changes. |
| `run.path(item)` | The item's position in each row, or none if it isn't in the run. |
| `run.repeats()` | Each row that was seen before, as `Repeat { first, again }`. The final return isn't one. |
| `run.comes_home()` | Whether the last row is the opening row. |
| `run.verdict()` | `:accepted`, `:repeated(repeat)`, or `:not_home(last_row_number)`. |

`Pattern.new` fails with a `PatternError` and `expand` with an `ExpandError`, and both print as a sentence. A run keeps all its rows in memory: 3.6 million rows of ten Chars take about 300 MB.

The budget is the number of rows that a search may try, at roughly ten million a second. A million finds 5,040 changes of Plain Bob on eight or ten bells. Runs that use every order of seven or more items are usually beyond it.

## Notation

Patterns are in the ringers' place notation. Each change lists the positions that stay still, and the others swap in pairs.

| Write | For |
|-|-|
| `14` | Positions 1 and 4 stay still. After 9 come `0ETABCDFGHJKLMNPQRSUVWYZ`, and any position can be a number in parentheses, as in `1(40)`. |
| `x` or `-` | Nothing stays still, which needs an even number of items. |
| `3.1` | Dots or spaces separate changes. An `x` needs neither. |
| `4` | The first and last positions may be left out where they'd have nobody to swap with. On six items, this is `14`. |
| `x14x14,12` | With commas, each block is mirrored around its last change. This is `x14x14x14x12`. |
| `&3.1.5`, `+3.1` | `&` mirrors a block even without a comma, and `+` keeps one as it's written. |

## What's proved

- Every row of a run has each of your items exactly once, and no item moves more than one place between rows.
- A change holds still exactly the positions that it was built from, and swaps the others with a neighbor.
- A run is accepted exactly when it returns to its opening row with no other repeat. A rejection names two rows that do match, or a last row that isn't the opening one.
- `repeats` lists only rows that match, and misses no row that repeats an earlier one.
- A path gives the item's true position in every row. It never jumps, and two paths never collide.
- A run that's expanded to `:changes(n)` has n changes.

The code is generic, and these proofs are checked for items of Text.

**Checked on every call:** a run that a search finds is accepted, and has the length that you asked for.

**Only tested:** reading the notation, which changes a run uses for given calls, where `:passes` and `:home_within` end, that good input isn't refused, and that `repeats` is in order and names each row's first appearance. So are the search's keeping to its budget and its saying `:impossible` only when that's so, which is compared with trying every set of calls on small patterns.
