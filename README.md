# weave

A Stet package that expands a short pattern of neighbor swaps into a long run of distinct orderings, as in change ringing. The same patterns can drive braids, dances and lighting chases. It traces each item's path, finds repeated rows, and searches for the variations that give a run of the length you want, or one that's composed to order: in identical parts, with few calls, and with some items left alone.

Add it to your project with `stet add PATH/TO/THIS/FOLDER local/weave`.

```stet
import local/weave { Call, Conditions, Pattern, Variation }

fn main() {
  // Three dancers. First the third position stays still, then the first, and so on.
  hey = Pattern.new(["Ann", "Bo", "Cy"], "3.1").expand(:home_within(100))
  Console.print(hey.rows[1].join(" "))       // Bo Ann Cy
  Console.print("{hey.path("Ann") else []}") // [0, 1, 2, 2, 1, 0, 0]
  Console.print("{hey.verdict()}")           // accepted

  // Five bells. A bob, when it's called, replaces the last of the pattern's ten changes.
  bob = Variation { name: "bob", at: 9, changes: "145" }
  bells = Pattern.new([1, 2, 3, 4, 5], "5.1.5.1.5,125", [bob])
  touch = bells.expand(:passes(8), [Call { pass: 7, name: "bob" }])
  Console.print("{touch.verdict()}")         // rejected: row 40 repeats row 0

  match bells.search(120, budget: 100_000) {
    :found(solution) => for call in solution.calls { Console.print("{call}") } // bob on pass 3, 7, 11
    :impossible => Console.print("no calls give that length")
    :out_of_budget => Console.print("try a larger budget")
  }

  // Any length above 100, in three identical parts, with few calls and none that affects bell 2.
  wanted = Conditions { shortest: 101, longest: 5000, parts: 3, most_calls: 3, unaffected: [2] }
  match bells.compose(wanted, budget: 100_000) {
    :found(piece) => {
      Console.print("{piece.run.length()} changes")            // 120 changes
      Console.print("{piece.part_passes} passes in a part")    // 4 passes in a part
      for call in piece.part_calls { Console.print("{call}") } // bob on pass 1
    }
    :impossible => Console.print("no calls meet those conditions")
    :out_of_budget => Console.print("try a larger budget")
  }

  // Starting at the pattern's last change gives a length that its first can't.
  late = Pattern.new([1, 2, 3, 4, 5], "5.1.5.1.5,125", [bob], start: 9)
  Console.print("{late.expand(:passes(2)).length()} changes") // 11 changes, since pass 0 has one
  if late.search(51, budget: 100_000) is :found(solution) {
    for call in solution.calls { Console.print("{call}") } // bob on pass 2, 5
  }
}
```

demo/main.stet is a longer program, which also draws a braid.

## Calls

A *row* is one ordering of the items, a *change* leads from one row to the next, and a *pass* is one time through the pattern. A run's length is its number of changes. In code, rows, passes, changes and positions all count from 0. Only the notation counts from 1.

| Call | What it does |
|-|-|
| `Pattern.new(items, changes, variations, start)` | Reads a pattern. The items can be of any type that can be a Map's key, and have to differ. The variations and the [start](#starting-partway) are optional. |
| `Variation { name, at, changes, replaces }` | Changes that can be called in place of the pattern's own, from its change `at`. They replace as many as they have, unless `replaces` is given. Each variation has a name of its own and lies within one pass, so for the same changes at two points, declare two. |
| `pattern.expand(until, calls)` | Returns the run. `until` is `:changes(n)`, `:passes(n)`, or `:home_within(n)`, which stops at the first return or after n changes. The calls are optional, and may be in any order. |
| `pattern.search(length, budget)` | Returns `:found` with the `calls` and the `run`, `:impossible`, or `:out_of_budget`. A length above the number of orders of the items, such as 721 on six, is `:impossible` at once. |
| `pattern.compose(conditions, budget)` | Gives the same three answers, for any run that meets the [conditions](#composing-to-order). `:found` also has `part_calls` and `part_passes`, which are the first part's calls and the number of passes in a part. |
| `run.rows`, `run.length()` | The rows, from the opening one to the last, and the number of changes. |
| `run.path(item)` | The item's position in each row, or none if it isn't in the run. |
| `run.repeats()` | Each row that was seen before, as `Repeat { first, again }`. The final return isn't one. |
| `run.comes_home()` | Whether the last row is the opening row. |
| `run.verdict()` | `:accepted`, `:repeated(repeat)`, or `:not_home(last_row_number)`. |

`Pattern.new` fails with a `PatternError`, `expand` with an `ExpandError` and `compose` with a `ConditionError`, and all print as a sentence. A run keeps all its rows in memory, and its length has no limit: 3.6 million rows of ten Chars take about 300 MB.

The budget is the number of rows that a search may try, at roughly ten million a second on a dozen items or fewer. A million finds 5,040 changes of Plain Bob on eight or ten bells. Runs that use every order of seven or more items are usually beyond `search`. The calls that it finds needn't be the fewest. Its table takes up to about 128 MB. It also keeps the runs that it's trying, and a length has no limit, so check one that comes from outside: a length of 400 million with a budget of ten million takes over 1 GB on twelve items.

## Starting partway

A pattern's `start` is the change at which its runs begin, for `expand` and both searches. It counts from 0, like a variation's `at`, and is 0 by default. One below 0, or not below `pattern.length()`, is refused as `:misplaced_start`.

The opening row is still your items in order. Pass 0 is the rest of the pattern from the start, and counts as a pass. Pass 1 begins with the pattern's first change, so each variation keeps its point. One whose point is before the start can't be called on pass 0, even if it would end after the start. That call is refused as never reached.

With two or more `parts`, each begins at the start, goes round the pattern `part_passes` times, and ends at the start. No variation runs across the end of a part, though one may cross the start's point inside a part. Calls keep their usual numbers, so the last of `part_calls` may be on the pass that the first part shares with the second. Each later part makes them again, `part_passes` passes later.

## Composing to order

Only the range is required, and the conditions work in any combination. If you put them in a variable and name no item, give the items' type, as in `Conditions<Int> { … }`.

| In `Conditions` | What it asks for |
|-|-|
| `shortest`, `longest` | A length in this range, both included. `longest` may be `Int.max_value()`. A range with no length from 1 to the number of orders is `:impossible` at once. |
| `parts` | This many stretches with the same changes and calls, each going round the pattern a whole number of times from its [start](#starting-partway). If no length in the range divides by it, that's `:impossible` at once. It's 1 by default, and then the run may end anywhere, and a first or last pass that's cut short counts as one. |
| `most_calls` | No more calls than this in the whole run, counting every part. By default there's no limit. |
| `unaffected` | Items that every call leaves alone: its whole variation ends with each of them where the changes that it replaces would have left it. |

`compose` refuses a shortest above the longest, fewer than 1 part, a most calls below 0, and an unaffected item that the pattern doesn't have. If several runs would do, it gives any one, which needn't be the shortest or have the fewest calls. It's always the same one, on any budget that's large enough.

The budget is in rows here too, and is for the whole range. It gets through five to twenty million a second on a dozen items or fewer. Three million find 5,040 changes of Plain Bob Triples in six parts, or 5,000 to 5,100 of Cambridge Maximus.

If you declare exactly two variations, `compose` also tries each of them alone. So what it finds with one, it finds with both, in either order, on no more than about ten times the budget. Two is the limit: with three or more it only tries them all together, so declaring a third can lose a run.

Given one length and no other condition, `compose` also runs `search`'s method. So it settles whatever `search` does, either way, on no more than about five times the budget. A range or any other condition can cost far more, even if `search` soon settles each of its lengths.

Each of its tables takes up to about 128 MB. It has one, or three with two variations, and twice as many for one length with no other condition, so up to about 770 MB in all. Like `search`, it also keeps the runs that it's trying, and nothing limits that memory, so give a `longest` that you'd really take. With no such limit, a fruitless budget of 50 million on twelve items took 2.5 GB from a `shortest` of 5,000, and 5 GB from one of 100 million.

## Notation

Patterns are in the ringers' place notation. Each change lists the positions that stay still, and the others swap in pairs.

| Write | For |
|-|-|
| `14` | Positions 1 and 4 stay still. After 9 come `0ETABCDFGHJKLMNPQRSUVWYZ`, and any position can be a number in parentheses, as in `1(40)`. |
| `x` or `-` | Nothing stays still, which needs an even number of items. |
| `3.1` | Dots or spaces separate changes. An `x` needs neither. |
| `4` | The first and last positions may be left out where they'd have nobody to swap with. On six items, this is `14`. |
| `x14x14,12` | With commas, each block is mirrored around its last change. This is `x14x14x14x12`. |
| `&3.1.5`, `+3.1` | `&` mirrors a block even without a comma, and `+` keeps one as it's written. |

## What's proved

All the proofs have these limits:
- They take your pattern and variations as they were read. Reading the notation is only tested.
- They're about the answers that you get, so they don't rule out a panic, or running out of memory. A budget limits the rows that a search works out, and not its time or memory.
- They're checked for items of Text, though the code is generic. To rely on one for your own items, put a claim on your function that uses the package, and your release proves it again. If you make no claims, it has none of ours to prove.

**Rows**
- Every row of a run has each of your items exactly once, and no item moves more than one place between rows.
- `pattern.length()` is the number of changes that were read from your notation.
- A run has just the changes of your pattern, in order from its start and then pass after pass, with each variation that you called in its place. plan.stet says what that means. With no calls, it simply goes round and round the pattern from the start.
- At each change, the positions that it holds stay still, and every other item trades places with a neighbor.
- A run ends where you asked: after n changes, after n passes, or for `:home_within`, at its first return or else at the limit.

**Verdicts and paths**
- A run is accepted exactly when it returns to its opening row with no other repeat. A rejection names its first repeat, or if there is none, a last row that isn't the opening one.
- `repeats` lists, in order, just the rows that repeat an earlier one, each with its first appearance. The final return isn't one.
- A path gives the item's true position in every row. It never jumps, and two paths never collide.

**Refusals**
- `expand` ignores no call. It refuses only a count below 1, or a call that really is unknown, overlaps another or is never reached. It never accepts a call on pass 0 whose point is before the start.
- `Pattern.new` refuses only missing or repeated items, a repeated name, a variation or a start that's out of place, or notation that its reader refuses. It names an item, a variation or a start that really is at fault, or passes on the reader's own offset and reason.
- Once a change's positions have been read, it's refused as unpaired only if no swaps of neighbors leave just those still.

**Both searches**
- A search always ends, and works out no more rows than its budget, counting those of the tables that guide it. If it finds a run, it also works out that run's rows once more.
- The calls that it returns give the run that it returns.
- A length above the number of orders (1 × 2 × … × the number of items) is `:impossible` on any budget, even 0 or less, and no row is worked out. So is a range with no length from 1 to that number, or none that divides by the number of parts.

**Searching for one length**
- A run that `search` finds has the length that you asked for.
- It says `:impossible` only if no calls at all give an accepted run of that length. `stet prove` notes that its claims are "weak", and would hold if it always said `:impossible`. But an edit that says so wrongly does fail the proof.
- It says `:out_of_budget` only when what's left of your budget can't pay for its next step, which is one row or a whole piece of its table. By then it has really worked out at least half as many rows as the budget.

**Composing to order** (conditions.stet says what it means to meet the conditions)
- `compose` says `:impossible` only if no calls at all give an accepted run that meets all your conditions.
- It says `:out_of_budget` only after it has really worked out as many rows as the budget.
- `part_calls` are the calls that are made on the first `part_passes` times round from the start.
- It refuses just the [four faults](#composing-to-order) in conditions, before it works out any row, and names one that yours really have.

**Checked every time:** a run that `search` or `compose` finds is accepted, and one that `compose` finds meets every condition, in parts of `part_passes` passes with the same calls. They would panic before they returned one that doesn't. It's proved that no such run gets past the check, and that the parts of one that passes it have the same changes, whatever the start.

**Only tested:**
- Reading the notation: which positions a text names, how blocks are mirrored, and which texts are refused, with their offsets. The tests try every symbol, and generated patterns on up to 40 items.
- The sentences that refusals and verdicts print.
- That `search` or `compose` finds anything, since the proofs would let them spend the whole budget on rows that lead nowhere. So `:out_of_budget` says nothing about whether a run exists. Each is compared with trying every set of calls on small patterns, from any start, and run on well-known methods.
- That `compose` spreads its budget over the range, and lists its calls in order.
- The ten times and the five times above, on questions drawn from six methods, and that `compose` takes about as long for a row as `search` does, on 1,000 items or more.
- That `search` charges your budget no more for its table than the work costs. Only the half above is proved.
- That a larger budget finds the same calls, and that each table keeps to its limit on memory. That limit is on an estimate of the table's size.
- That a program which imports the package can be released. The scripts in test/ try the example above and eight kinds of item. slow/rely-with-any-items.sh tries relying on the proofs for five kinds.
