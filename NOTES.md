# Notes

## Open questions
None.

## Rules that must always hold
1. A run that never reached a target stays in the denominator.
2. A run succeeds only from the effort at which it had a good enough solution. Being cut off never
   counts as a success.
3. An invalid solution never sets a target, and never reaches one.
4. The count of targets reached never falls as the budget grows. Nor does a division's share, beyond
   the margin for ties below. That's worth the effort that a shortcut leaves unspent.
5. A solver is called the leader only where nobody is ahead of it, and a tie is shown as a tie.
6. A division of effort never spends more than the budget.
7. A division of effort never does worse than giving the whole budget to one solver.
8. A valid value that equals the target worked out by hand reaches it.
9. A problem whose given ends contradict its goal is never compared.
10. However the undecided attempts might have ended, a pair's gain is never below its `sure_gain`.
11. A solver that's clearly ahead would still be ahead, however the undecided attempts had ended.
12. Every leader is a contender, and a clear lead names only the leader.
13. Luck seldom passes. Of all the ways to deal two solvers' runs on each problem between them,
    keeping how many each has, at most one in the strictness squared puts either clearly ahead at a
    given budget.
14. Rounding never decides who is clearly ahead, and the order of the runs never changes a contest,
    the contenders or a clear lead.
15. No solver is paused for another before its turn has lasted the minimum.
16. With a minimum turn of 0, a division is the same as with none.
17. Unless the user gives the baseline, it's worse than the best whenever some run's first valid
    value is.
18. A derived baseline is the median of all the runs' first valid values, unless that median is the
    best value that any run found.
19. Narrowing never changes a problem's targets or outcomes, or the order of the problems.
20. Narrowing takes time in step with the problems that are named, however many others there are.

## Other rules
- A run that crashed keeps what it found first. A user who doesn't trust those solutions can mark
  them invalid.
- A solution found after the cutoff neither reaches nor sets a target, since the other runs weren't
  given that time. One found exactly at the cutoff does both.
- Where the baseline's median has two middle values, it's the worse. Of a run's points at its first
  effort, the best is its first value.
- A solver with no run on some problem is refused. Leaving the problem out would flatter that solver,
  and counting it as failed would be a guess.
- A valid value that beats `best_known` replaces it. If nothing beats a given `baseline`, every
  target is that baseline.
- Targets that come out equal are all kept, so that each problem has as many as any other.
- A problem with no valid solution has no targets, even if it has a `best_known` and a `baseline`.
  Every run on it falls short at each gap.
- A finished or failed run with a point after its end is refused. So are no runs, no gaps, a problem
  that's listed twice, and a run on one that isn't listed.
- A `best_known` that's worse than the given `baseline` is refused whatever the runs found, but only
  if nothing else is. The first such problem is named. Equal ends are accepted, and so is one alone.
- In a summary, a point that's both invalid and late counts as each.
- A finished or failed run is never undecided, however early it ended.
- Solvers are listed in the byte order of their names.
- In a division, a tie between rates goes to the larger gain, and then to the first solver. Rates or
  gains tie if they're within one part in ten billion, so that rounding doesn't decide. With
  millions of successes for one solver, it still can.
- Solvers tie when their exact shares round to the same float. Nobody leads while every share is 0.
- Of pairs with the same gain, the one with the larger share comes first, whatever their sure gains.
- The median effort is over all runs, so there's none if fewer than half reached the target.
- A division takes a solver past its last recorded success only to lengthen a turn that's below the
  minimum. A turn of 0 effort means that the solver's starting point already reaches a target.
- A budget below the minimum turn goes whole to the solver with the largest share, or to the first
  of those, unless nobody would reach anything. That keeps rule 7, and pauses nobody.
- A division takes a shortcut only if that beats the plain greedy turns. Of equally good shortcuts
  it takes the earliest, then the first solver's, and then the shortest.
- Only the final lead can be clear with no last budget. The same solver's earlier ones keep theirs.
- The largest budget is the largest Int, so a lead that a rival's cutoffs later make unclear has a
  last budget, even if no run went on that long.
- A problem with no targets adds nothing to a margin, but it counts among the problems. A run on it
  that was cut off still raises its solver's best-case share.
- Where nobody has reached anything, every solver is a contender.
