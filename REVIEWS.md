# Reviews

## 2027-01-07, at a8ea890 (starting partway)
**No bug found.** Everything was tried from a separate program that imports the package.

### What I tried
- About 150,000 random `search` and `compose` questions on 1 to 9 items, with any start, overlapping variations of other lengths, parts, most calls and unaffected items. Some 130,000 were small enough to compare with a brute-force model of my own, and all agreed in answer, calls and rows. None panicked. Only about 70 of those compared were runs found in parts from a start.
- 66 known runs of Plain Bob, Cambridge, Grandsire and Stedman, made with `expand` from various starts. Both searches found a run of each length, `compose` with the known parts and number of calls too. The one miss was `compose` running out of 50 million on exactly 1,920 of Cambridge Maximus in one part. Budgets from 1,000 to the largest Int never changed the calls.
- About 1,000 peal and quarter peal questions, changing the start, the parts or the range. A wider range can need more budget than a narrow one inside it. Cambridge Maximus from 47 in five parts is found from 5,000 to 6,000 on 20 million, but runs out of 50 million from 1 to 6,000 (200 million finds it, in 2 seconds) and from 1 to the largest Int.
- Some 40 odd or broken notations, the extreme Ints for starts, points, passes, ranges, parts and budgets, up to 4,000 items, a release with ten more kinds of item, and README's figures for budgets and for the searches' memory.

### For the owner to decide
README.md or NOTES.md names each of these, so none is counted as a bug.
1. **From a start, runs that a ringer would call identical parts are `:impossible`.** This is the open question in NOTES.md. Plain Bob Doubles with a start of 9, from 120 to 120, is found with three bobs, but is impossible in 3 parts. From a start of 0 it's found in 3. Cambridge Major's plain 224 in 7 parts is found from 0 and impossible from 2. Should a part go from the start to the start?
2. **By the same rule, the ticket's own snap start gets nothing in parts, and isn't told so.** Cambridge Major with its bob and single and a start of 2, from 1 to the largest Int, runs out of 50 million in each of 2 to 7 parts. By my reckoning no such run exists: the parts would have to multiply up to the two skipped changes, which cycle six bells, and any that do repeat a row. README's example would tell this user to try a larger budget.
3. **A run in parts from a start can take over a minute.** README's case, Cambridge Maximus from 2 in three parts from 5,000 to 5,300, does have a run, of 5,182. A budget of a billion finds it in 74 seconds. From a start of 0 the same question takes 0.1.
4. **Memory grows with the budget when the length is open.** Cambridge Maximus from 2 in two parts, from 5,000 to the largest Int, took 2.8 GB to run out of 50 million. Many items multiply that: 4,000 items with `x.1`, and at point 1 both `14` and `1.x.1` replacing one change, took 2.2 GB and 12 seconds to compose exactly 40,001 on a budget of only 100,000, and ran out. Should a search have a limit on memory?
