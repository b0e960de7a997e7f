# Notes

## Open questions
None.

## Rules that must always hold
1. A run that never reached a target stays in the denominator.
2. A run succeeds only from the effort at which it had a good enough solution. Being cut off never
   counts as a success.
3. An invalid solution never sets a target, and never reaches one.
4. A valid value that equals the target worked out by hand reaches it.
5. A problem whose given ends contradict its goal is never compared.
6. A derived baseline is the median of all the runs' first valid values, unless that median is the
   best value that any run found. Either way, it's worse than the best whenever one of those first
   values is.
7. The count of targets reached never falls as the budget grows. Nor does a division's share, beyond
   the margin for ties below. That's worth the effort that a shortcut leaves unspent.
8. A solver is called the leader only where nobody is ahead of it, and a tie is shown as a tie.
   Every leader is a contender, and a clear lead names only the leader.
9. However the undecided attempts might have ended, a solver that's clearly ahead would still be
   ahead, and a pair's gain is never below its `sure_gain`.
10. Luck seldom passes. Of all the ways to deal two solvers' runs on each problem between them,
    keeping how many each has, at most one in the strictness squared puts either clearly ahead at a
    given budget.
11. Rounding never decides who is clearly ahead, and the order of the runs never changes a contest,
    the contenders or a clear lead.
12. A division never spends more than the budget, and never does worse than giving the whole budget
    to one solver.
13. No solver is paused for another before its turn has lasted the minimum.
14. Narrowing never changes a problem's targets or outcomes, or the order of the problems. It takes
    time in step with the problems that are named, however many others there are.

## Other rules
- A run that crashed keeps what it found first. A user who doesn't trust those solutions can mark
  them invalid.
- In a summary, a point that's both invalid and late counts as each.
- A `best_known` that's worse than the given `baseline` is refused whatever the runs found, but only
  if nothing else is. The first such problem is named.
- Where the baseline's median has two middle values, it's the worse. Of a run's points at its first
  effort, the best is its first value.
- If nothing beats a given `baseline`, every target is that baseline.
- Targets that come out equal are all kept, so that each problem has as many as any other.
- A problem with no targets adds nothing to a margin, but it counts among the problems.
- Solvers tie when their exact shares round to the same float.
- Where nobody has reached anything, every solver is a contender.
- Only the final lead can be clear with no last budget. The largest budget is the largest Int, so a
  lead that a rival's cutoffs later make unclear has a last budget, even if no run went on that
  long.
- Of pairs with the same gain, the one with the larger share comes first, whatever their sure gains.
- In a division, a tie between rates goes to the larger gain, and then to the first solver. Rates or
  gains tie if they're within one part in ten billion, so that rounding doesn't decide. With
  millions of successes for one solver, it still can.
- Of equally good shortcuts, a division takes the earliest, then the first solver's, and then the
  shortest. Of equally good solvers to run alone, it takes the first.
- A turn of 0 effort means that the solver's starting point already reaches a target.
