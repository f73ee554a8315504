# Notes

## Rules that must always hold
1. Every row contains each item exactly once.
2. No item moves more than one place between rows.
3. At each change, the positions that I named stay still, and the others swap with a neighbor.
4. A run has just my pattern's changes, in order from its start, with each variation that I called in its place.
5. A run is accepted exactly when it returns to its opening row with no other repeat.
6. A rejection names two rows that really match, or a return that really failed.
7. An item's path says where it really is in every row.
8. A run that `search` or `compose` gives me is accepted, and meets all that I asked for: its length or range, its most calls, its unaffected items, and its parts, which all have the same changes and calls whatever the start.
9. Either search says that it's impossible only if no calls would do. If I ask for no length from 1 to the number of orders, it says so whatever my budget, and tries no rows.
10. Either search keeps to one budget for the whole question, and says that it ran out only if what's left can't pay for its next step. The same question always gets the same answer, and a larger budget finds the same calls.
11. My program can be released whatever its items are. Unless it makes claims of its own, it has none of the package's to prove.

## Other rules
- A run may end partway through the pattern, even inside a variation.
- `expand` makes a run even if it's longer than the number of orders, and its verdict rejects it.
- Coming home early and going on is a repeat of row 0.
- A change may hold every position still. A run of just that change is accepted.
- The positions of a change have to ascend, since "3412" most likely lacks a dot. Letters may be in either case.
- Variations may overlap, but two that overlap can't be called on the same pass.
- A budget of 0 or less lets a search try nothing.
- Whether a call leaves an item alone goes by its whole variation, even if the run ends sooner. Naming an unaffected item twice is the same as once.
- `compose` refuses faulty conditions before it looks at the range or the budget. It names an unknown item by its index in my list, since an item needn't be printable.
