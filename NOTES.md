# Notes

## Open questions
SPEC.md is a brief, so these were decided here. The owner may want them otherwise.
- **Does a run that crashed keep what it found first?** Here it does. A user who doesn't trust
  those solutions can mark them invalid.
- **Does a solution found after the cutoff count?** Here it neither reaches nor sets a target, since
  the other runs weren't given that time. One found exactly at the cutoff does both.
- **How are targets derived?** Here they lie between the best valid value and a baseline, which is
  the median of the runs' first valid values. The worst first value was passed over, since one wild
  start would make every target easy.
- **What if a solver has no run on some problem?** Here the comparison is refused. Leaving the
  problem out would flatter that solver, and counting it as failed would be a guess.

## Rules that must always hold
1. A run that never reached a target stays in the denominator.
2. A run succeeds only from the effort at which it had a good enough solution. Being cut off never
   counts as a success.
3. An invalid solution never sets a target, and never reaches one.
4. The count of targets reached never falls as the budget grows.
5. A solver is called the leader only where nobody is ahead of it, and a tie is shown as a tie.
6. A division of effort never spends more than the budget.
7. A division of effort never does worse than giving the whole budget to one solver.
