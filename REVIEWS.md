# Reviews

## 2027-01-07, at a8ea890 (starting partway)
**No bug found.** Everything was tried from a separate program that imports the package.

### What I tried
- About 150,000 random `search` and `compose` questions on 1 to 9 items, with any start, overlapping variations of other lengths, parts, most calls and unaffected items. Some 130,000 were small enough to compare with a brute-force model of my own, and all agreed in answer, calls and rows. None panicked. Only about 70 of those compared were runs found in parts from a start.
- 66 known runs of Plain Bob, Cambridge, Grandsire and Stedman, made with `expand` from various starts. Both searches found a run of each length, `compose` with the known parts and number of calls too. The one miss was `compose` running out of 50 million on exactly 1,920 of Cambridge Maximus in one part. Budgets from 1,000 to the largest Int never changed the calls.
- About 1,000 peal and quarter peal questions, changing the start, the parts or the range. A wider range can need more budget than a narrow one inside it. Cambridge Maximus from 47 in five parts is found from 5,000 to 6,000 on 20 million, but runs out of 50 million from 1 to 6,000 (200 million finds it, in 2 seconds) and from 1 to the largest Int.
- Some 40 odd or broken notations, the extreme Ints for starts, points, passes, ranges, parts and budgets, up to 4,000 items, a release with ten more kinds of item, and README's figures for budgets and for the searches' memory.

### For the owner to decide
README.md or NOTES.md names each of these, so none is counted as a bug.
1. **From a start, runs that a ringer would call identical parts are `:impossible`.** This is the open question in NOTES.md. Plain Bob Doubles with a start of 9, from 120 to 120, is found with three bobs, but is impossible in 3 parts. From a start of 0 it's found in 3. Cambridge Major's plain 224 in 7 parts is found from 0 and impossible from 2. Should a part go from the start to the start?
2. **By the same rule, the ticket's own snap start gets nothing in parts, and isn't told so.** Cambridge Major with its bob and single and a start of 2, from 1 to the largest Int, runs out of 50 million in each of 2 to 7 parts. By my reckoning no such run exists: the parts would have to multiply up to the two skipped changes, which cycle six bells, and any that do repeat a row. README's example would tell this user to try a larger budget.
3. **A run in parts from a start can take over a minute.** README's case, Cambridge Maximus from 2 in three parts from 5,000 to 5,300, does have a run, of 5,182. A budget of a billion finds it in 74 seconds. From a start of 0 the same question takes 0.1.
4. **Memory grows with the budget when the length is open.** Cambridge Maximus from 2 in two parts, from 5,000 to the largest Int, took 2.8 GB to run out of 50 million. Many items multiply that: 4,000 items with `x.1`, and at point 1 both `14` and `1.x.1` replacing one change, took 2.2 GB and 12 seconds to compose exactly 40,001 on a budget of only 100,000, and ran out. Should a search have a limit on memory?

## 2027-01-07, at 13c65ac (where the review above didn't look)
**One bug, of speed only.** I saw no wrong answer and no panic. Everything was tried from separate programs that import the package.

### Bug: `compose` takes minutes on many items, if a variation affects most of them
- **Input:** a chase of 1,000 lights with `x.1`, and a variation `12` at 1. Compose from 2,001 to 4,000 with at most 1 call, on a budget of 50 million.
- **Right answer:** `:impossible`, in seconds. With that variation at 0, where it affects only two lights, the same question takes 15 seconds.
- **What it did:** it said `:impossible` after 130 seconds.
- **The rows don't account for the time.** With the variation at 1, `search` for 3,000 runs out of 5 million in 15 seconds. `compose` from 3,000 to 3,000 with at most 3 calls takes 151 seconds to run out of the same budget. The gap grows with the items: for a length of three times their number and no limit on calls, `compose` takes 3 times as long as `search` on 250 items, and 10 times on 1,000 or 2,000.

### For the owner to decide
README.md says that `:out_of_budget` tells nothing about whether a run exists, so neither is counted as a bug. But in both, its example's advice to try a larger budget only costs minutes.
1. **Declaring a single loses an everyday peal.** Take Cambridge Major from 5,000 to 5,300 in one part, with 7 and 8 unaffected. With only the bob, `compose` finds 5,152 changes on a budget of 5 million, in under a second. With the ticket's bob and single it runs out of 2 billion, after two minutes, though the same 32 bobs still give an accepted run. An open range, or at most 40, 50 or 60 calls, runs out of 50 million too. Five other surprise methods on eight were found either way. Should `compose` also try with fewer of the variations?
2. **`compose` can't rule out a length that `search` rules out at once.** For Cambridge Maximus with only the bob, `search` calls 1,296 `:impossible` on 10 million, in 0.2 seconds. `compose` from 1,296 to 1,296 runs out of 2 billion, after 147 seconds. The quarter peal range of 1,250 to 1,350 runs out of 50 million, though `search` calls each of its lengths impossible. Should `compose` be as good at saying no?

### What I tried
- The ticket's promise that a start of 0 changes nothing. 12,000 random questions, on 18 real methods and on made-up ones, got the same answers and calls as at c858063, before starts, and were no slower in total. The 3,589 for `search` also matched 844a57f, before `compose`.
- 60,000 random uses of `expand` on 1 to 41 items, against a model of my own: notation written in mixed styles with mirrored blocks, any start, all three endings, odd names, and calls that are unsorted, doubled, overlapping or never reached. All agreed in rows, verdicts, repeats, the first item's path and the sentences of refusals.
- Patterns that write out every order of 7, 8 or 9 items (up to 362,880 changes), with up to 300 variations, from the first change and from the middle. None took 2 seconds.
- 312 peal and quarter peal questions on 13 methods of 7 to 12 bells, with and without singles, parts and unaffected bells. 49 ran out of 10 million. Of those, 31 were peals on seven bells, and I followed up only some of the rest.
- The package inside a JavaScript and a WebAssembly library, where 1,505 questions got the native build's answers and calls. Also in an importer's own tests, under `stet run`, in a constant and from eight tasks, with items that differ only in their high bits or their length, and README's figure for a run's memory.
