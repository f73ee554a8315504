# Notes

## Rules that must always hold
1. Every row contains each item exactly once.
2. No item moves more than one place between rows.
3. At each change, the positions that I named stay still, and the others swap with a neighbor.
4. A run is accepted exactly when it returns to its opening row with no other repeat.
5. A rejection names two rows that really match, or a return that really failed.
6. An item's path says where it really is in every row.
7. A search keeps to my budget, gives me only an accepted run of the length that I asked for, and says that there is none only if there is none.
8. My program can be released whatever its items are. Unless it makes claims of its own, it has none of the package's to prove.
9. A length above the number of orders is impossible, whatever my budget. The search tries no rows to say so.
10. A search says that it ran out of budget only if it really did: what's left can't pay for its next step.
11. A run that `compose` gives me is accepted, and meets every condition that I set: its range of lengths, its identical parts, its most calls and its unaffected items.
12. `compose` tells me that it's impossible only if no calls meet all my conditions. If my range has no length from 1 to the number of orders, it says so at once, whatever my budget.
13. `compose` keeps to one budget for the whole question, and says that it ran out only if it really did. A larger budget finds the same calls.
14. A run has just my pattern's changes, in order from its start, with each variation that I called in its place.
15. Whatever the start, two or more parts all have the same changes and calls.

## Other rules
- A run's length counts its changes. A run of length 120 has 121 rows, since the opening row is there at both ends.
- A run may end partway through the pattern, even inside a variation.
- Each variation marks its own point: the change of the pattern where it begins. It can be called there on any pass, except on pass 0 if that point is before the pattern's start. Such a call is refused as never reached, even if the variation would end after the start.
- A pattern's start is the point at which its runs begin, for `expand` and both searches. Pass 0 is the rest of the pattern from there, and counts as a pass. A start below 0, or not below the pattern's length, is refused when the pattern is read.
- A run's length has no limit, so `expand`, `search` or `compose` can run out of memory on a huge one. `expand` makes a run even if it's longer than the number of orders, and its verdict rejects it.
- If a run both repeats a row and fails to come home, its verdict names the first repeat.
- Coming home early and going on is a repeat of row 0.
- A run has at least one change. `expand` refuses fewer, and `search` calls that impossible.
- A change may hold every position still. A run of just that change is accepted.
- The positions of a change have to ascend, since "3412" most likely lacks a dot. Letters may be in either case.
- Each variation has a name of its own, and lies within one pass. For the same call at two points, declare two variations.
- Variations may overlap, but two that overlap can't be called on the same pass.
- Calls may be given in any order. One that the run never reaches is refused, and not ignored.
- Either kind of search always gives the same answer to the same question, and a larger budget finds the same calls. They needn't be the fewest.
- A budget of 0 or less lets a search try nothing.
- `compose` may give any length in the range, and not always the shortest that would do.
- A call leaves an item alone if its whole variation ends with the item where the changes that it replaces would have left it, even if the run ends sooner. Naming an item twice is the same as once.
- `compose` refuses faulty conditions before it looks at the range or the budget. It names an unknown item by its index in my list, since an item needn't be printable.
