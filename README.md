# weave

weave is a Stet package that expands a short pattern of swaps between neighbors into a long run of different orderings. Bell ringers do this in change ringing, and the same patterns can drive braids, dances and lighting chases. The package traces each item's path, tells you whether a run repeats itself, and searches for the variations that give the run that you want.

Add it to your project with `stet add PATH/TO/THIS/FOLDER local/weave`. In this program, three dancers weave around each other until they're back where they began.

```stet
import local/weave { Pattern }

fn main() {
  // First the third position stays still, then the first, and so on.
  pattern = Pattern.new(["Ann", "Bo", "Cy"], "3.1")
  run = pattern.expand(:home_within(100))
  for row in run.rows { Console.print(row.join(" ")) }
  Console.print("Ann's path: {run.path("Ann") else []}")
  Console.print("{run.verdict()}")
}
```

It prints:

```text
Ann Bo Cy
Bo Ann Cy
Bo Cy Ann
Cy Bo Ann
Cy Ann Bo
Ann Cy Bo
Ann Bo Cy
Ann's path: [0, 1, 2, 2, 1, 0, 0]
accepted
```

demo/main.stet is a longer program, which also draws a braid.

## Words

- A **row** is one ordering of the items. A **change** leads from one row to the next, by holding some positions still and swapping the others in pairs.
- A **pattern** is a list of changes that's repeated, and a **pass** is one time through it. A **point** is the number of one of its changes.
- A **run** is all the rows, beginning with the opening row, which is your items in order. Its **length** is its number of changes, so a run of 120 has 121 rows.
- A run **comes home** if it ends on its opening row. It's **accepted** if it comes home and repeats no other row.
- A **variation** is some changes that can take the place of the pattern's own at one point. A **call** asks for a variation on one pass.

Ringers call a pattern a *method*, and its usual two variations the *bob* and the *single*. Plain Bob and Cambridge are methods, and *Doubles*, *Triples* and *Maximus* mean that one is rung on five, seven or twelve bells. A *peal* is an accepted run of about 5,000 changes or more.

In code, rows, passes, points and positions all count from 0. Only the notation counts from 1.

## Notation

Changes are written in the ringers' place notation. Each change lists the positions that stay still, and the others swap in pairs.

| Write | For |
|-|-|
| `14` | Positions 1 and 4 stay still. After 9 come `0ETABCDFGHJKLMNPQRSUVWYZ`, and any position can be a number in parentheses, as in `1(40)`. |
| `x` or `-` | Nothing stays still, which needs an even number of items. |
| `3.1` | Dots or spaces separate changes. An `x` needs neither. |
| `4` | The first and last positions may be left out where they'd have nobody to swap with. On six items, this is `14`. |
| `x14x14,12` | With commas, each block is mirrored around its last change. This is `x14x14x14x12`. |
| `&3.1.5`, `+3.1` | `&` mirrors a block even without a comma, and `+` keeps one as it's written. |

## Making a run

`Pattern.new(items, changes, variations, start)` reads a pattern. The items have to differ, and can be of any type that can be a Map's key. The variations and the [start](#starting-partway) are optional.

A `Variation { name, at, changes, replaces }` begins at the point `at`. It replaces as many changes as it has, unless you give `replaces`. Each variation has a name of its own and lies within one pass, so to have the same changes at two points, declare two.

`pattern.expand(until, calls)` returns a run. `until` is `:changes(n)`, `:passes(n)`, or `:home_within(n)`, which stops at the first return or after n changes. The calls are optional, and may be in any order. A run keeps all its rows in memory, and nothing limits its length. For example, 3.6 million rows of ten Chars take about 300 MB.

| Ask a run for | To get |
|-|-|
| `run.rows`, `run.length()` | Its rows, from the opening one to the last, and its number of changes. |
| `run.path(item)` | The item's position in each row, or none if it isn't in the run. |
| `run.repeats()` | Each row that was seen before, as `Repeat { first, again }`. The final return isn't one. |
| `run.comes_home()` | Whether the last row is the opening row. |
| `run.verdict()` | `:accepted`, `:repeated(repeat)`, or `:not_home(last_row_number)`. |

If your input is at fault, `Pattern.new` fails with a `PatternError`, `expand` with an `ExpandError` and `compose` with a `ConditionError`. Each prints as a sentence.

## Searching for a length

On its own, Plain Bob Doubles comes home after 40 changes. A bob in the wrong place doesn't help, but `search` finds three that give all 120 orders of five bells.

```stet
import local/weave { Call, Pattern, Variation }

fn main() {
  // A bob, when it's called, replaces the last of the pattern's ten changes.
  bob = Variation { name: "bob", at: 9, changes: "145" }
  pattern = Pattern.new([1, 2, 3, 4, 5], "5.1.5.1.5,125", [bob])
  guess = pattern.expand(:passes(8), [Call { pass: 7, name: "bob" }])
  Console.print("{guess.verdict()}")

  match pattern.search(120, budget: 100_000) {
    :found(solution) => for call in solution.calls { Console.print("{call}") }
    :impossible => Console.print("no calls give that length")
    :out_of_budget => Console.print("the budget ran out")
  }
}
```

```text
rejected: row 40 repeats row 0
bob on pass 3
bob on pass 7
bob on pass 11
```

`:found` has the `calls`, which needn't be the fewest, and the `run` that they give. `:impossible` means that no calls give an accepted run of that length. `:out_of_budget` says nothing about whether there is one. The [budget](#budgets-and-memory) is the number of rows that the search may try.

## Composing to order

`compose` is a search for any run that meets some conditions. It gives the same three answers. Here it's asked for more than 100 changes in three identical parts, with few calls, none of which affects bell 2.

```stet
import local/weave { Conditions, Pattern, Variation }

fn main() {
  bob = Variation { name: "bob", at: 9, changes: "145" }
  pattern = Pattern.new([1, 2, 3, 4, 5], "5.1.5.1.5,125", [bob])
  wanted = Conditions { shortest: 101, longest: 5000, parts: 3, most_calls: 3, unaffected: [2] }
  match pattern.compose(wanted, budget: 100_000) {
    :found(piece) => {
      Console.print("{piece.run.length()} changes, with {piece.part_passes} passes in a part")
      for call in piece.part_calls { Console.print("{call}") }
    }
    :impossible => Console.print("no calls meet those conditions")
    :out_of_budget => Console.print("the budget ran out")
  }
}
```

```text
120 changes, with 4 passes in a part
bob on pass 1
```

Besides the `calls` and the `run`, `:found` has the first part's calls in `part_calls`, and the number of times that a part goes round the pattern in `part_passes`. If several runs would do, you get any one, which needn't be the shortest or have the fewest calls.

Only the range is required, and the conditions work in any combination. If you put them in a variable and name no item, give the items' type, as in `Conditions<Int> { … }`.

| In `Conditions` | What it asks for |
|-|-|
| `shortest`, `longest` | A length in this range, both included. `longest` may be `Int.max_value()`. |
| `parts` | This many stretches with the same changes and calls, each going round the pattern a whole number of times. It's 1 by default. A run of one part may end anywhere, and its `part_passes` counts a first or last pass that's cut short as one. |
| `most_calls` | No more calls than this in the whole run, counting every part. By default there's no limit. |
| `unaffected` | Items that every call leaves alone. That means that its whole variation ends with each of them where the changes that it replaces would have left it. |

`compose` refuses a shortest above the longest, fewer than 1 part, a most calls below 0, and an unaffected item that the pattern doesn't have.

## Starting partway

A pattern's `start` is the point at which its runs begin, for `expand` and both searches. It's 0 by default. One below 0, or not below `pattern.length()`, is refused as `:misplaced_start`. A later start can give a length that the first change can't, such as 51 here.

```stet
import local/weave { Pattern, Variation }

fn main() {
  bob = Variation { name: "bob", at: 9, changes: "145" }
  pattern = Pattern.new([1, 2, 3, 4, 5], "5.1.5.1.5,125", [bob], start: 9)
  Console.print("two passes have {pattern.expand(:passes(2)).length()} changes")
  if pattern.search(51, budget: 100_000) is :found(solution) {
    for call in solution.calls { Console.print("{call}") }
  }
}
```

```text
two passes have 11 changes
bob on pass 2
bob on pass 5
```

The opening row is still your items in order. Pass 0 is the rest of the pattern from the start, and counts as a pass. Pass 1 begins with the pattern's first change, so each variation keeps its point. One whose point is before the start can't be called on pass 0, even if it would end after the start. That call is refused as never reached.

Once round from the start to the start is a **lap**. Each of two or more parts has `part_passes` laps, so it begins and ends at the start. No variation runs across the end of a part, though one may cross the start's point inside a part. Calls keep their usual numbers, so the last of `part_calls` may be on the pass that the first part shares with the second. Each later part makes them again, `part_passes` passes later.

## Budgets and memory

A budget limits the rows that a search works out, and not its time or its memory. It covers the whole question, even a range. The same question always gets the same answer, and a larger budget finds the same calls.

On a dozen items or fewer, `search` tries roughly ten million rows a second, and `compose` five to twenty million. With a million, `search` finds 5,040 changes of Plain Bob on eight or ten bells, but a run that uses every order of seven or more items is usually beyond it. With three million, `compose` finds 5,040 changes of Plain Bob Triples in six parts, or 5,000 to 5,100 of Cambridge Maximus.

If you declare exactly two variations, `compose` also tries each of them alone. So what it finds with one, it finds with both, in either order, on no more than about ten times the budget. With three or more it only tries them all together, so declaring a third can lose a run.

Given one length and no other condition, `compose` also searches as `search` does. So it settles whatever `search` does, either way, on no more than about five times the budget. A range or any other condition can cost far more, even if `search` soon settles each of its lengths. A wide range can also cost more than a narrow one inside it.

Both searches build tables to guide them, of up to about 128 MB each. `search` has one. `compose` has one, or three with two variations, and twice as many for one length with no other condition, so up to about 770 MB in all.

**Both also keep the runs that they're trying, and nothing limits that memory.** So check a length that comes from outside, and give a `longest` that you'd really take. On twelve items, `search` takes over 1 GB for a length of 400 million on a budget of ten million. With no limit on `longest`, `compose` took 2.5 GB to run out of 50 million from a `shortest` of 5,000, and 5 GB from one of 100 million. More items take more.

## What's proved, and what's only tested

The compiler proves the statements below for every input, except for the last two groups. All the proofs have these limits:
- They take your pattern and variations as they were read. Reading the notation is only tested.
- They're about the answers that you get, so they don't rule out a panic, or running out of memory.
- They're checked for items of Text, though the code is generic. To rely on one for your own items, put a claim on your function that uses the package, and your release proves it again. If you make no claims, it has none of ours to prove.

**Rows**
- Every row of a run has each of your items exactly once, and no item moves more than one place between rows.
- `pattern.length()` is the number of changes that were read from your notation.
- A run has just the changes of your pattern, in order from its start and then pass after pass, with each variation that you called in its place. plan.stet says what that means. With no calls, it simply goes round and round the pattern from the start.
- At each change, the positions that it holds stay still, and every other item trades places with a neighbor.
- A run ends where you asked: after n changes, after n passes, or for `:home_within`, at its first return or else at the limit.

**Verdicts and paths**
- A run is accepted exactly when it returns to its opening row with no other repeat. A rejection names its first repeat, or if there is none, a last row that isn't the opening one.
- `repeats` lists, in order, just the rows that repeat an earlier one, each with its first appearance. The final return isn't one.
- A path gives the item's true position in every row. It never jumps, and two paths never collide.

**Refusals**
- `expand` ignores no call. It refuses only a count below 1, or a call that really is unknown, overlaps another or is never reached. It never accepts a call on pass 0 whose point is before the start.
- `Pattern.new` refuses only missing or repeated items, a repeated name, a variation or a start that's out of place, or notation that its reader refuses. It names an item, a variation or a start that really is at fault, or passes on the reader's own offset and reason.
- Once a change's positions have been read, it's refused as unpaired only if no swaps of neighbors leave just those still.

**Both searches**
- A search always ends, and works out no more rows than its budget, counting those of the tables that guide it. If it finds a run, it also works out that run's rows once more.
- The calls that it returns give the run that it returns.
- A length above the number of orders (1 × 2 × … × the number of items), such as 721 on six, is `:impossible` on any budget, even 0 or less, and no row is worked out. So is a range with no length from 1 to that number, or none that divides by the number of parts.

**Searching for one length**
- A run that `search` finds has the length that you asked for.
- It says `:impossible` only if no calls at all give an accepted run of that length. `stet prove` notes that its claims are "weak", and would hold if it always said `:impossible`. But an edit that says so wrongly does fail the proof.
- It says `:out_of_budget` only when what's left of your budget can't pay for its next step, which is one row or a whole piece of its table. By then it has really worked out at least half as many rows as the budget.

**Composing to order**
- `compose` says `:impossible` only if no calls at all give an accepted run that meets all your conditions. conditions.stet says what it means to meet them.
- It says `:out_of_budget` only after it has really worked out as many rows as the budget.
- `part_calls` are the calls that are made on the first `part_passes` laps.
- It refuses just the [four faults](#composing-to-order) in conditions, before it works out any row, and names one that yours really have.

**Checked every time**

A run that `search` or `compose` finds is accepted, and one that `compose` finds meets every condition, in parts of `part_passes` laps with the same calls. They would panic before they returned one that doesn't. It's proved that no such run gets past the check, and that the parts of one that passes it have the same changes, whatever the start.

**Only tested**
- Reading the notation: which positions a text names, how blocks are mirrored, and which texts are refused, with their offsets. The tests try every symbol, and generated patterns on up to 40 items.
- The sentences that refusals and verdicts print.
- That `search` or `compose` finds anything, since the proofs would let them spend the whole budget on rows that lead nowhere. Each is compared with trying every set of calls on small patterns, from any start, and run on well-known methods.
- That `compose` spreads its budget over the range, and lists its calls in order.
- That `compose` needs no more than [ten times or five times the budget](#budgets-and-memory), which is tried on questions drawn from six methods.
- That `compose` takes about as long for a row as `search` does, on 1,000 items or more.
- That `search` charges your budget no more for its table than the work costs. Only the half above is proved.
- That a larger budget finds the same calls, and that each table keeps to its limit on memory. That limit is on an estimate of the table's size.
- That a program which imports the package can be released. The scripts in test/ try the examples above and eight kinds of item. slow/rely-with-any-items.sh tries relying on the proofs for five kinds.
