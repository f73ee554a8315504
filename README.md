# weave

A Stet package that expands a short pattern of neighbor swaps into a long run of distinct orderings, as in change ringing. The same patterns can drive braids, dances and lighting chases. It traces each item's path, finds repeated rows, and searches for the variations that give a run of the length you want.

Add it to your project with `stet add PATH/TO/THIS/FOLDER local/weave`.

```stet
import local/weave { Call, Pattern, Variation }

fn main() {
  // Three dancers. First the third position stays still, then the first, and so on.
  hey = Pattern.new(["Ann", "Bo", "Cy"], "3.1").expand(:home_within(100))
  Console.print(hey.rows[1].join(" "))       // Bo Ann Cy
  Console.print("{hey.path("Ann") else []}") // [0, 1, 2, 2, 1, 0, 0]
  Console.print("{hey.verdict()}")           // accepted

  // Five bells. A bob, when it's called, replaces the last of the pattern's ten changes.
  bob = Variation { name: "bob", at: 9, changes: "145" }
  bells = Pattern.new([1, 2, 3, 4, 5], "5.1.5.1.5,125", [bob])
  touch = bells.expand(:passes(8), [Call { pass: 7, name: "bob" }])
  Console.print("{touch.verdict()}")         // rejected: row 40 repeats row 0

  match bells.search(120, budget: 100_000) {
    :found(solution) => for call in solution.calls { Console.print("{call}") } // bob on pass 3, 7, 11
    :impossible => Console.print("no calls give that length")
    :out_of_budget => Console.print("try a larger budget")
  }
}
```

demo/main.stet is a longer program, which also draws a braid.

## Calls

A *row* is one ordering of the items, a *change* leads from one row to the next, and a *pass* is one time through the pattern. A run's length is its number of changes. In code, rows, passes, changes and positions all count from 0. Only the notation counts from 1.

| Call | What it does |
|-|-|
| `Pattern.new(items, changes, variations)` | Reads a pattern. The items can be of any type that can be a Map's key, and have to differ. The variations are optional. |
| `Variation { name, at, changes, replaces }` | Changes that can be called in place of the pattern's own, from its change `at`. They replace as many as they have, unless `replaces` is given. |
| `pattern.expand(until, calls)` | Returns the run. `until` is `:changes(n)`, `:passes(n)`, or `:home_within(n)`, which stops at the first return or after n changes. The calls are optional. |
| `pattern.search(length, budget)` | Returns `:found` with the `calls` and the `run`, `:impossible`, or `:out_of_budget`. A length above the number of orders of the items, such as 721 on six, is `:impossible` at once. |
| `run.rows`, `run.length()` | The rows, from the opening one to the last, and the number of changes. |
| `run.path(item)` | The item's position in each row, or none if it isn't in the run. |
| `run.repeats()` | Each row that was seen before, as `Repeat { first, again }`. The final return isn't one. |
| `run.comes_home()` | Whether the last row is the opening row. |
| `run.verdict()` | `:accepted`, `:repeated(repeat)`, or `:not_home(last_row_number)`. |

`Pattern.new` fails with a `PatternError` and `expand` with an `ExpandError`, and both print as a sentence. A run keeps all its rows in memory: 3.6 million rows of ten Chars take about 300 MB.

The budget is the number of rows that a search may try, at roughly ten million a second on a dozen items or fewer. A million finds 5,040 changes of Plain Bob on eight or ten bells. Runs that use every order of seven or more items are usually beyond it. A search's table takes up to about 128 MB. It also keeps the runs that it's trying, and a length has no limit, so check one that comes from outside: a length of 400 million with a budget of ten million takes over 1 GB on twelve items.

## Notation

Patterns are in the ringers' place notation. Each change lists the positions that stay still, and the others swap in pairs.

| Write | For |
|-|-|
| `14` | Positions 1 and 4 stay still. After 9 come `0ETABCDFGHJKLMNPQRSUVWYZ`, and any position can be a number in parentheses, as in `1(40)`. |
| `x` or `-` | Nothing stays still, which needs an even number of items. |
| `3.1` | Dots or spaces separate changes. An `x` needs neither. |
| `4` | The first and last positions may be left out where they'd have nobody to swap with. On six items, this is `14`. |
| `x14x14,12` | With commas, each block is mirrored around its last change. This is `x14x14x14x12`. |
| `&3.1.5`, `+3.1` | `&` mirrors a block even without a comma, and `+` keeps one as it's written. |

## What's proved

**Rows**
- Every row of a run has each of your items exactly once, and no item moves more than one place between rows.
- `pattern.length()` is the number of changes that were read from your notation.
- A run has just the changes of your pattern, pass after pass, with each variation that you called in its place. plan.stet says what that means.
- At each change, the positions that it holds stay still, and every other item trades places with a neighbor. Reading those positions from your notation is only tested.
- A run ends where you asked: after n changes, after n passes, or for `:home_within`, at its first return or else at the limit.

**Verdicts and paths**
- A run is accepted exactly when it returns to its opening row with no other repeat. A rejection names its first repeat, or if there is none, a last row that isn't the opening one.
- `repeats` lists, in order, just the rows that repeat an earlier one, each with its first appearance. The final return isn't one.
- A path gives the item's true position in every row. It never jumps, and two paths never collide.

**Refusals**
- `expand` ignores no call. It refuses only a count below 1, or a call that really is unknown, overlaps another or is never reached.
- `Pattern.new` refuses only missing or repeated items, a repeated name, a variation that's out of place, or notation that its reader refuses. It names an item or a variation that really is at fault, or passes on the reader's own offset and reason.
- Once a change's positions have been read, it's refused as unpaired only if no swaps of neighbors leave just those still.

**Searches**
- A search always ends, and works out no more rows than its budget. If it finds a run, it also works out that run's rows once more. The proof counts the rows that are made by applying a change, and isn't a limit on time or memory.
- It says `:impossible` only if no calls at all give an accepted run of that length.
- A length above the number of orders (1 × 2 × … × the number of items) gets that answer on any budget, even 0 or less, and no row is worked out. The line above covers this too: it's proved that no accepted run is that long.
- It says `:out_of_budget` only when what's left of your whole budget can't pay for its next step. A step is one row of a run that it's trying, or one piece of its table, which can cost many rows. Whatever its steps cost, it has by then really worked out at least half as many rows as the budget.
- The calls that it returns give the run that it returns.

The code is generic, and these proofs are checked for items of Text. To rely on one for your own items, put a claim on your function that calls the package, and your release proves it again. If you make no claims, it has none of ours to prove. The proofs are about calls that return, so they don't rule out a panic, or running out of memory on a very long run. The prover says that the search's claims would also hold if it always answered `:impossible`, but such an edit does fail the proof.

**Checked on every call:** a run that a search finds is accepted. It would panic before it returned one that isn't.

**Only tested:**
- Reading the notation: which positions a text names, how blocks are mirrored, and which texts are refused, with their offsets. The tests try every symbol, and generated patterns on up to 40 items.
- The sentences that refusals and verdicts print.
- That a search finds anything, since the proofs would let it spend its whole budget on rows that lead nowhere. It's compared with trying every set of calls on small patterns, and run on well-known methods.
- That the table is charged no more than its work costs, beyond the bound of half above.
- That a larger budget finds the same calls, and that the search's table keeps to its limit on memory. That limit is on an estimate of the table's size.
- That a program which imports the package can be released. The scripts in test/ try the example above and eight kinds of item. slow/rely-with-any-items.sh tries relying on the proofs for five kinds.
