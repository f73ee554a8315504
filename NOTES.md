# Notes

## Open questions
- **What is a run's length?** We count changes, as ringers do. A run of length 120 has 121 rows, since the opening row is there at both ends.
- **May a run end partway through the pattern?** We say that it may, even inside a variation, since ringers finish that way too.
- **What is a marked point?** We let each variation mark its own: it names the change of the pattern where it begins. It can be called there on any pass through the pattern.

## Rules that must always hold
1. Every row contains each item exactly once.
2. No item moves more than one place between rows.
3. At each change, the positions that I named stay still, and the others swap with a neighbor.
4. A run is accepted exactly when it returns to its opening row with no other repeat.
5. A rejection names two rows that really match, or a return that really failed.
6. An item's path says where it really is in every row.
7. A search keeps to my budget, gives me only an accepted run of the length that I asked for, and says that there is none only if there is none.
