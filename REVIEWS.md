# Reviews

## 2027-01-09, at e2ae9e1
This looked where the review below didn't. **It found one bug, of speed, and no wrong answer.**

### Bug: asking who leads on each problem takes minutes
- **Input.** There are 20,000 problems, p0 and up, with no given ends and the default gaps. Ten
  solvers, s0 to s9, have one run on each. On problem i, solver s has the value 0 at effort
  1 + (i + s) % 10, and finishes at 10. Compare them once, and then for each problem call
  `only([problem.name])`, and `leaders_at(1)` on the result.
- **The right answer** is the same leaders in about a second. Calling `compare` afresh on each
  problem's own runs gives them all in 0.4 s. A table of winners by problem is an ordinary report,
  `only` is the one way to get a problem's leaders from a Comparison, and README.md gives no warning.
- **What it did.** In a release build, the loop took 285 s, after a `compare` of 0.4 s. With 5,000
  problems it took 10 s. The leaders were right. The data needn't be special: on noisy studies, the
  same loop with `leads()` took 56 s for 40 solvers on 5,000 problems, and 82 s for 3 on 20,000.

### What was tried
All of it was run from separate programs that add the package.
- 1,000 studies with up to 12 solvers, 25 problems and 23 repeats, each changed in ways that
  shouldn't matter: the goal mirrored, values times 1e-200, efforts scaled up to the largest Int, runs
  and gaps shuffled, and repeated, invalid and late points added. No answer changed, beyond its unit.
  Narrowing twice with `only` always gave what a fresh `compare` did.
- 1,200 divisions with up to 25 solvers and efforts up to 10^13, against a new model in exact
  fractions. All agreed. In 113,000 more, many on either side of a budget that a plan just fills, no
  share fell as the budget grew.
- Other shapes of large study: 2,000 solvers, 2,000 gaps, 500,000 points in a run, repeats that vary
  from 1 to 1,000, and 30 solvers with 51 gaps. Every call took about 6 s or less, except `contests`
  among 1,000 solvers or more (up to 27 s, for half a million pairs).
- 200 studies in a JavaScript build, whose answers were the native ones, digit for digit. A program
  with README.md's example passes `stet release`.
- Shares that differ by 1e-21, which tie as NOTES.md says, and ends and gaps of -0 and 5e-324.

### For the owner to decide
These follow from README.md and NOTES.md, so they aren't bugs, but each could hurt a user.
1. **A solver that reports only its final value can collapse the targets.** Minimizing, a and b have
   one run each. Both start at 1,000, and at effort 5 a has 101 and b has 900. Each of c's runs has
   only 100, at 90. With two runs of c, a leads from 5 with a share of 0.6. With three, the baseline
   and every target are 100, so a and b both have 0, and `divide(50)` runs nobody. You settled on the
   median, but should something warn when a derived baseline equals the best?
2. **Loading the same runs twice turns luck into a clear lead.** On one problem, nine of a's ten runs
   succeed at 5, and four of b's. The difference is 0.5 and the margin is 0.66. With every run listed
   twice, the margin is 0.46, and a has a clear lead. A Run has no id or seed, so the package can't
   tell. Should README.md's limits say that a repeated log or seed does this?
3. **Equal solvers often get a clear lead below the default strictness.** Two copies of one random
   solver ran 15 times on each of 20 problems. Of 2,000 such studies, 8% had a clear lead at a
   strictness of 3, 60% at 2, and all but one at 1. README.md says only "sometimes", and a user may
   well pick 2 as the usual 95%. Should it give these numbers?
4. **A cutoff raises no doubt once the run has reached every target.** Minimizing from 1,000, a's
   runs get to 100 at 5 and finish. b's get to 100 at 9, are cut off at 10, and report a valid 1 at
   11. The two tie from 9 on, with no `in_doubt_from`, though b's own history shows that it would
   have won. That's what "with the targets as they are" leaves out. Only `late_points` hints at it.
5. **`expected_effort()` can favor a solver that nearly always crashes.** One of a's 100 runs
   succeeds at 10, and the rest fail at 0, recorded as README.md advises. All of b's succeed at 11.
   a's expected effort is 10, and b's is 11. That's the usual expected running time, in which a
   restart is free, but neither README.md nor NOTES.md defines it.

## 2027-01-09, at 4207986
**No bug was found.**

### What was tried
The first three were run from a separate program that adds the package, as a user would.
- 8,000 random studies against a new model in exact fractions: targets, curves, median and expected
  efforts, leads and their doubts, contests, contenders, clear leads, pairs, and divisions with and
  without a minimum turn. All 96,000 answers agreed. The studies had many ties, repeated runs, empty
  and non-ASCII names, NaNs, the smallest and largest floats, and efforts up to the largest Int. A
  quarter were narrowed by `only`.
- 585,000 divisions of 1,500 studies with up to six solvers, at every budget from 0 to 129. No share
  fell as the budget grew, and nobody was paused before the minimum.
- Six noisy studies of about 60,000 runs, with up to 300 solvers, 20,000 problems, 10,000 repeats or
  51 gaps. The slowest calls were `contests` among 300 solvers (5 s) and `divide` with 51 gaps
  (under 4 s). No minimum turn made a division noticeably slower.
- README.md's example and its typical study, which do as it says.

### For the owner to decide
These follow from README.md and NOTES.md, so they aren't bugs, but each could hurt a user.
1. **A huge starting value hides a large difference.** Two solvers minimize, with one run each, and
   both write 1e20 at effort 0 for "nothing yet". One gets to 5,000 at effort 1, and the other to 10
   at effort 2. The baseline is 1e20, so even the hardest default target is 1e16. The two tie from 2
   on, and `divide(9)` runs only the worse one, with a share of 1. Giving a `baseline` or marking
   those points invalid avoids it, but nothing warns. Should README.md?
2. **A forgotten goal still crowns the worse solver if only one end is given.** A problem has a
   `best_known` of 100, no `baseline` and no `:maximize`. One solver's only value is 20, and the
   other's is 99. The first leads, and the best is taken to be 20. You asked for one end alone to be
   accepted. Should it be, even where every valid value beats the `best_known`?
3. **A budget below the minimum gives a turn below the minimum.** One solver succeeds at 1, and
   `divide(9, 10)` runs it for 9. The ticket says that a step which doesn't fit isn't taken. This is
   the open question in NOTES.md.
4. **A problem that nobody solved can end a clear lead.** On p, all ten of a's runs succeed at 5 and
   none of b's, so a is clear from 5 on. Add a problem on which each has one run, cut off at 100 with
   no solution. Now a is clear only up to 100, and past that b is a contender, though the new problem
   has no target to reach. Should a cutoff count there?
5. **`divide` can take longer than README.md's 20 seconds for 60,000 runs.** One solver has one run
   on each of 60,000 problems. On problem i, it reaches the j-th default target at (5i + j)², counting
   both from 0. With the largest budget, `divide` took 107 s on a busy machine, and gave one turn.
   The input is contrived, since every success needs a step of its own.
