# Reviews

## 2027-01-09, at 4207986
**No bug was found.**

### What was tried
The first three were run from a separate program that adds the package, as a user would.
- 8,000 random studies against a new model in exact fractions: targets, curves, median and expected
  efforts, leads and their doubts, contests, contenders, clear leads, pairs, and divisions with and
  without a minimum turn. All 96,000 answers agreed. The studies had many ties, repeated runs, empty
  and non-ASCII names, NaNs, the smallest and largest floats, and efforts up to the largest Int. A
  quarter were narrowed by `only`.
- 585,000 divisions of 1,500 studies with up to six solvers, at every budget from 0 to 129. No share
  fell as the budget grew, and nobody was paused before the minimum.
- Six noisy studies of about 60,000 runs, with up to 300 solvers, 20,000 problems, 10,000 repeats or
  51 gaps. The slowest calls were `contests` among 300 solvers (5 s) and `divide` with 51 gaps
  (under 4 s). No minimum turn made a division noticeably slower.
- README.md's example and its typical study, which do as it says.

### For the owner to decide
These follow from README.md and NOTES.md, so they aren't bugs, but each could hurt a user.
1. **A huge starting value hides a large difference.** Two solvers minimize, with one run each, and
   both write 1e20 at effort 0 for "nothing yet". One gets to 5,000 at effort 1, and the other to 10
   at effort 2. The baseline is 1e20, so even the hardest default target is 1e16. The two tie from 2
   on, and `divide(9)` runs only the worse one, with a share of 1. Giving a `baseline` or marking
   those points invalid avoids it, but nothing warns. Should README.md?
2. **A forgotten goal still crowns the worse solver if only one end is given.** A problem has a
   `best_known` of 100, no `baseline` and no `:maximize`. One solver's only value is 20, and the
   other's is 99. The first leads, and the best is taken to be 20. You asked for one end alone to be
   accepted. Should it be, even where every valid value beats the `best_known`?
3. **A budget below the minimum gives a turn below the minimum.** One solver succeeds at 1, and
   `divide(9, 10)` runs it for 9. The ticket says that a step which doesn't fit isn't taken. This is
   the open question in NOTES.md.
4. **A problem that nobody solved can end a clear lead.** On p, all ten of a's runs succeed at 5 and
   none of b's, so a is clear from 5 on. Add a problem on which each has one run, cut off at 100 with
   no solution. Now a is clear only up to 100, and past that b is a contender, though the new problem
   has no target to reach. Should a cutoff count there?
5. **`divide` can take longer than README.md's 20 seconds for 60,000 runs.** One solver has one run
   on each of 60,000 problems. On problem i, it reaches the j-th default target at (5i + j)², counting
   both from 0. With the largest budget, `divide` took 107 s on a busy machine, and gave one turn.
   The input is contrived, since every success needs a step of its own.
