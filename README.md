# profiles
This Stet package compares optimizers, which it calls solvers, across problems and budgets. One
solver finds decent answers quickly and another finds better ones in the end, so a single average
misleads.

You give the package repeated runs, each with a history of the effort spent and the value reached.
It sets quality targets for each problem, and counts how often and how soon each solver reaches
them. From that it tells you who leads at each budget, which leads are more than luck, which solvers
complement each other, and how to divide a budget among them.

## A first comparison
Add the package to your project with `stet add PATH/TO/THIS/FOLDER lab/profiles`. Then put this in
src/main.stet, and run it with `stet run src/main.stet`.

```stet
import lab/profiles { Point, Problem, Run }

fn main() {
  runs = [
    Run {
      solver: "quick",
      problem: "route",
      history: [Point { effort: 1, value: 200.0 }, Point { effort: 5, value: 130.0 }],
      ending: :finished,
      spent: 5,
    },
    Run {
      solver: "thorough",
      problem: "route",
      history: [Point { effort: 20, value: 200.0 }, Point { effort: 80, value: 100.0 }],
      ending: :cut_off,
      spent: 100,
    },
  ]

  comparison = profiles.compare([Problem { name: "route", goal: :minimize }], runs)
  for lead in comparison.leads() {
    names = if lead.leaders.is_empty() { "nobody" } else { lead.leaders.join(" and ") }
    Console.print("from {lead.start}: {names} leads")
  }

  for turn in comparison.divide(50).turns { Console.print("run {turn.solver} for {turn.effort}") }
}
```

It prints this:

```text
from 0: nobody leads
from 5: quick leads
from 80: thorough leads
run quick for 5
```

`quick` is the better choice until there's enough effort for `thorough` to overtake it, at 80. So a
budget of 50 is best spent on `quick`, which needs only 5 of it. demo/main.stet prints a fuller
report. Read [the limits](#limits) before you rely on an answer.

## What goes in
`compare(problems, runs, gaps)` returns a Comparison, or fails with a Refusal that says what's
wrong.

- *Effort* is a whole number from 0, in any one unit, such as evaluations or milliseconds. A
  *budget* is the effort that's allowed.
- A *problem* has a name, and minimizes unless it has `goal: :maximize`. You may also give it a
  `best_known` value, and a `baseline`, which is a poor value to measure progress from. If the
  `best_known` is worse than the `baseline` by that goal, the comparison is refused.
- A *run* is one solver's work on one problem. It ends as `:finished`, `:failed` or `:cut_off`, once
  it has `spent` some effort. If it was cut off, that effort is its *cutoff*. Every solver needs at
  least one run on every problem, so record a crash at startup as a failed run.
- A *point* is a solution in a run's history, which may be empty or unsorted. A point is *invalid*
  if it has `is_valid: false`, or if its value is infinite or NaN. It's *late* if it came after the
  run's cutoff. Neither kind sets a target or reaches one.
- A *gap* says how far a target is from the best value, as a part of the way to the baseline. The
  gaps are 0.5, 0.1, 0.01, 0.001 and 0.0001 unless you pass your own.

Check a number from outside with `Effort.of(n)`. `Gap.of`, `Finite.of` and `Strictness.of` do the
same for the other kinds of number.

## How solvers are measured
A problem has one *target* for each gap, at `best + gap * (baseline - best)`. The best is the best
valid value of any run, or your `best_known` if no run beats that. Unless you give the baseline,
it's the median of the runs' first valid values. A solver that logs only its final value can make
that median equal the best value that any run found. The baseline is then the median of just the
first values that are worse, if there are any. A `best_known` plays no part in the baseline.

A target is the number that you'd work out by hand. The best, the baseline and the gap are each
taken as the shortest decimal that reads back as that float. The exact answer is rounded once, to
the nearest float, with a tie going to the even one. There's no tolerance, so a value just worse
than the target misses.

A problem with no valid solution has no targets, even if you gave its `best_known` and `baseline`.
It still counts, and every run on it falls short at each gap.

- An *attempt* is one run's try at one target. It *succeeds* at the first effort where the run has a
  value at least as good as the target.
- A solver's *share* at a budget is the part of its attempts that have succeeded by then. Every
  problem weighs the same, however often it was run.
- An attempt that fell short is *undecided* at any budget past its run's cutoff, since the run might
  have gone on to succeed. A run that finished or failed is never undecided, however early it ended.
  An undecided attempt counts as a miss in a share, and so in leaders and divisions too.
- The *best-case share* counts the undecided attempts as successes, with the targets as they are.
- The *leaders* at a budget are the solvers with the largest share, unless that share is 0. A *lead*
  is a stretch of budgets with the same leaders. It's *in doubt* from the first budget at which
  undecided attempts could have changed them.

## What comes out
| Call or field | What it gives |
|-|-|
| `comparison.targets` | Each problem's targets, by its name |
| `comparison.leaders_at(budget)` | The leaders at that budget |
| `comparison.leads()` | Every lead, with its start, its leaders and where it comes into doubt |
| `comparison.only(problems)` | The same comparison, narrowed to some of its problems, in their original order and once each |
| `comparison.profiles`, `comparison.profile(solver)` | Each solver's results, which are called its *profile* |
| `profile.tally(budget)` | The attempts, how many have succeeded or are undecided, the share and the best-case share |
| `profile.curve()` | The tally at a budget of 0, and at each budget where it changes |
| `profile.summaries` | For each problem, how many runs were cut off or failed, and how many points were invalid or late |
| `profile.trials` | For each target, the outcome of every run |

Two calls on a target's trials say how soon the solver reaches it.
- `median_effort()` is the least budget by which at least half of all the runs had reached the
  target. It's none if fewer than half ever did.
- `expected_effort()` is the mean cost of starting the solver again until it reaches the target. It
  adds up the effort that each success took and all that the other runs spent, and divides by the
  number of successes. It's none if there weren't any.

### Telling a lead from luck
Two solvers' *margin* says how far apart luck alone could put their shares. A solver is *clearly
ahead* of another when its share, less the other's best-case share, is more than their margin. The
*strictness* scales the margin. It's 3 unless you pass your own, from 1 to 10, and like a gap it's
taken as its shortest decimal. Of all the ways to deal two solvers' runs on each problem between
them, keeping how many each has, at most one in the strictness squared puts either clearly ahead.

- `comparison.contests(budget, strictness)` gives a *contest* for each pair of solvers. That has the
  difference in their shares, their margin, and which is clearly ahead, in all and on each problem
  alone. Who is ahead is decided exactly, so go by `clearly_ahead`, and don't compare the rounded
  `difference` and `margin`.
- `comparison.contenders(budget, strictness)` gives the *contenders*, which are the solvers that
  nobody is clearly ahead of.
- `comparison.clear_leads(strictness)` gives the *clear leads*, whose sole leader is at some budget
  clearly ahead of every other solver. `first_clear` and `last_clear` are the first and last such
  budgets, and it may lapse between them. There's no `last_clear` if it's still clear at the largest
  budget.

With only one solver, there are no contests and no clear leads.

The margin takes runs as its independent samples, since one run's attempts tend to succeed together.
A run's *score* is the part of its problem's targets that it has reached, or 0 if there are none,
and an undecided attempt is a miss. On each problem, pool the two solvers' m and n runs' scores,
take the variance with m + n − 1 as its divisor, and multiply by 1/m + 1/n. Sum that over the
problems, take the square root, divide by the number of problems, and multiply by the strictness.

### Finding solvers that complement each other
`comparison.complements(budget)` gives every pair of solvers. A pair's `share` comes from using, for
each target, whichever of the two reaches it more often. Its `gain` is how far that's above the
better one's own share, and the pairs with the largest gains come first. Both count an undecided
attempt as a miss. The `sure_gain` is the least that the gain could be, however the undecided
attempts had ended, with the targets as they are. If neither solver has any, it equals the gain.

### Dividing a budget
`comparison.divide(budget)` plans how to spend one budget on a new problem like those compared. The
*division* lists its `turns`, where a *turn* is all that one solver runs before another takes over.
It also has the effort that's left `unspent`, and the `share` of the targets that it expects at
least one solver to reach. `division.effort_for(solver)` adds up that solver's turns, and is none if
the solver isn't run at all.

A division is built from *steps*, each of which takes a solver on to one of its recorded successes.
It keeps giving the next step to the solver that adds the most share for its effort. Cheap steps can
leave too little for a large one, so where it does better, it takes a *shortcut*: it stops early,
and ends with the one step that adds the most share. What a shortcut leaves stays unspent.

Switching solvers isn't free, so you can pass a *minimum turn*, as in
`divide(60_000, minimum_turn: 1000)`. It's an effort, and it's 0 unless you give one. A step that
starts a new turn and is shorter than the minimum is lengthened to the minimum, even if it's the
first or a shortcut. A step that carries on the turn under way can be any length. Steps are chosen
at their full lengths: a lengthened one costs all of its effort, gains all that the solver reaches
in it, and isn't taken if it doesn't fit or would reach nothing more. So a turn may run past a
solver's last recorded success, or past a cutoff, and the share is that of the turns as they're
given.

A division never does worse than one solver alone. So if the budget itself is below the minimum, the
solver with the largest share has it all in one short turn, unless nobody would reach anything.

## Limits
**Targets**
- A forgotten `goal: :maximize` goes unnoticed, unless the problem has both a `best_known` and a
  `baseline`.
- A placeholder for "nothing yet" counts like any other finite value, so mark such points
  `is_valid: false`. Otherwise one can become the baseline, and hide a large difference. If two
  solvers write 1e20 at effort 0, and then get to 5,000 and to 10, both reach every default target.
  They tie, and a division may run only the worse one.
- Solvers that log only their final values can crowd the targets together, if those values are close
  to the best without equaling it. Give a `baseline` in such a study.
- Adding runs can move the targets. To hold them still, give the problem its `best_known` and
  `baseline`. They still move if a run beats that `best_known`.
- A third is taken as 0.3333333333333333, so a third of the way from 0 to 90 is 29.999999999999996.

**Cutoffs and crashes**
- A run that has reached every target raises no doubt by its cutoff, however good its late points
  are. Say that the best value is 100, and a run gets there, is cut off at 10, and reports a value
  of 1 at 11. No lead is in doubt, and only its summary's `late_points` hints at what was lost.
- A cutoff on a problem that nobody solved can end a clear lead, since those attempts are undecided
  too. Say that one solver succeeds in all ten runs on one problem, and another in none. If each has
  one run on a second, unsolved problem, cut off at 100, the lead is clear only up to 100.
- Two solvers that were cut off early on different problems can have a large `gain`, though they
  might have done just the same had they run on. Pairs are ordered by their gain, so look at the
  `sure_gain` too.
- The expected effort takes a restart as free, so a solver that mostly crashes at once can look
  good. One that succeeds at 10 in one run of 100, and fails at 0 in the rest, has an expected
  effort of 10. That beats one that always succeeds at 11. Look at the median effort too, which the
  first lacks.

**Luck**
- Runs that are listed twice, or share a seed, pass for independent ones and shrink the margin. Nine
  successes in ten runs against four in ten differ by 0.5, within their margin of 0.66. With every
  run listed twice, the margin is 0.46, and the first solver is clearly ahead.
- The margin is for one pair at one budget. Among many pairs, problems or budgets, luck passes it
  more often.
- A strictness isn't a confidence level for clear leads, since `clear_leads` looks at every budget.
  So don't take 2 for the usual 95%. As one measured example, 1,000 studies each compared two copies
  of one random solver, with 15 runs each on 20 problems. There was a clear lead in 65% of them at a
  strictness of 2, in 8.5% at 3, and in 0.6% at 4. Other studies will give other figures.
- A contender isn't shown to be as good as the leader, and more runs may separate them.
- A pair's `gain` still includes luck, and so does its `sure_gain`. To see whether two solvers
  really complement each other, look for problems in both `first_ahead_on` and `second_ahead_on` of
  their contest.

**Divisions**
- A division assumes that each solver runs once, can be paused and resumed, and is independent of
  the others.
- It's a heuristic, and its share is measured on the runs that it was fitted to, so expect less on
  new problems.

**Speed and precision**
- A typical study of 60,000 runs and 3 million points, with ten solvers and the default gaps, goes
  through every call in under a second.
- `only` takes time in step with the problems that you name, however many others there are.
  Comparing ten solvers on 20,000 problems, and then narrowing to each in turn to ask who leads,
  takes about a second.
- `divide` takes time in proportion to the successes times its steps, with or without a minimum
  turn. A run can succeed once for each gap, and each success can need a step of its own. So at
  worst the time grows with the square of the runs times the gaps, (runs × gaps)², and doubling
  either makes it four times as long. Such a study of 60,000 runs with the five default gaps took
  129 seconds on one machine, and 231 on another.
- A share below 2^-52 may not be rounded to the nearest float.

## What's proved
`stet prove` checks the rules in this section for every input. The proofs cover the calls that
return or are refused, and don't rule out a panic. They rely on Stet's own libraries, for big
integers and for a float's shortest decimal. Where a rule says how undecided attempts might have
ended, the targets stay as they are.

**What `compare` records**
- It refuses just these: no runs, no gaps, a problem that's listed twice, a run on one that isn't
  listed, a finished or failed run with a point after its end, a solver with no run on some problem,
  and a problem whose `best_known` is worse than its `baseline`. It accepts everything else.
- It lists each solver once, in byte order. It records one outcome for every run at every target of
  its problem, whether or not the run reached it, under that target's own problem and gap. The
  summaries count those runs and their points exactly.
- An outcome is a success exactly when the run had a valid solution that was good enough, no later
  than its cutoff, and it's at the earliest such effort.
- A problem has targets exactly when one of its runs has a valid solution.
- Its best and its baseline each come from a valid solution or from you. No valid solution beats the
  best, and nor does your `best_known`. A `baseline` that you gave is always used.
- Unless you gave the baseline, it's worse than the best whenever some run's first valid value is.
  That it's the median described above is only tested.
- That each target lies between the best and the baseline is checked on every call. Just where it
  lies is only tested.
- Thanks to that check, if you give a `best_known` and a different `baseline`, a wrong goal can't
  reward going backward. With a best of 100 and a baseline of 10, nothing below 10 reaches a target.
- `only` keeps every solver, and the named problems' targets, outcomes and summaries, unchanged and
  with no others. The outcomes and summaries stay in their order. It returns none just when there
  are no names, or one isn't a problem here.

**Tallies and curves**
- A tally's counts of attempts, of those reached and of those undecided are exact.
- Its share is the mean, over the targets, of the successes divided by all the runs. That's worked
  out exactly, and only then rounded to a float. The best case also counts the undecided attempts.
- A run that fell short of a target still counts among the runs, so it lowers the exact share.
- A share is above 0 exactly when something was reached, and is never above its best case, or 1.
- The count reached, the share and the best case never fall as the budget grows.
- A curve leaves nothing out: each of its tallies holds at every budget until the next.

**Leaders**
- `leaders_at` names exactly the solvers whose share is above 0 and unbeaten.
- `leads` names the same ones at every budget, and starts a new lead just where they change.

**Clearly ahead**
- A contest's `clearly_ahead` follows the definition above, with no rounding, and `contenders` names
  exactly the solvers that nobody is clearly ahead of, in byte order.
- A solver that's clearly ahead has the larger exact share, however either's undecided attempts
  might have ended.
- Every leader is a contender. The proof leaves out a leader that's very slightly behind another,
  and ties with it only because their shares round to the same float.
- A clear lead's solver is the sole leader at every budget from its `start` to its `last_clear`, or
  from then on if it has none. That it's clearly ahead, and at which budgets, is only tested.

**Pairs**
- However a pair's undecided attempts might have ended, the gain that they'd give is never below its
  `sure_gain`, and one of those ways gives just that. It's worked out exactly, and only then
  rounded.

**Divisions**
- A division's turns and its unspent effort add up to the budget, and none of them is negative.
- Its share is the one that its turns would give if the solvers were independent, and it's never
  below the share of any one solver that's given the whole budget.
- No solver is paused for another before its turn has lasted the minimum. The last turn lasts the
  minimum too, unless the budget is below it, and then it's the whole budget.
- Choosing the turns always comes to an end.

Giving the whole budget to the best solver would meet all of those. That a division takes the steps
described above, and so mixes solvers where they help each other, is only tested.

## What's only tested
`stet test --scripts` runs the tests. The rules below are tested by examples and on random studies,
mostly against a slow, plain model. Those studies have up to three solvers and three problems, with
the default gaps or others, and with targets that round. Divisions are also tried with five solvers
and twelve problems, and with ties that floats would break. Margins are also tried with four solvers
that overtake each other.
- The baseline and the targets fall just where this page says, and removing invalid solutions never
  moves them.
- A target is the number worked out by hand. That's also tried on floats of every size.
- A narrowed comparison's `targets` are in their original order.
- The median and expected efforts are as described.
- A lead comes into doubt at the right budget, and a curve has no needless tally.
- Each pair has one contest, in order, with the right `difference`, `margin` and problems.
- The right leads are clear, with the right starts and first and last budgets.
- Luck seldom passes. The test tries every deal of up to twelve runs.
- The order of the runs changes no contest, contender or clear lead.
- `complements` lists every pair once, in order of gain, with the right `share` and `gain`.
- A division takes the steps described above, at budgets from 0 up, with ties broken as NOTES.md
  says. What it leaves unspent would reach nothing more, unless it took a shortcut or has a minimum
  turn.
- A minimum turn lengthens the right steps, and the right ones are then chosen. A minimum of 0
  changes nothing.
- A division's share never falls as the budget grows, with or without a minimum turn.

Rounding is proved to keep the shares in order, but that it gives the nearest float is only tested.
Which Refusal you get, and its words, are tested by examples alone. One script checks how long
narrowing takes, and another runs this page's example. Indexes and sums are checked at run time.
