# profiles
A Stet package that compares optimizers across problems and budgets. You give it repeated runs, each
a history of effort spent and value reached. It derives quality targets for each problem, and tells
you how often and how soon each solver reaches them, where the leader changes, which leads are more
than luck, which solvers complement each other, and how to divide a budget among them.

Add it to your project with `stet add PATH/TO/THIS/FOLDER lab/profiles`.

```stet
import lab/profiles { Point, Problem, Run }

fn main() {
  runs = [
    Run {
      solver: "quick",
      problem: "route",
      history: [Point { effort: 1, value: 200.0 }, Point { effort: 5, value: 130.0 }],
      ending: :finished,
      spent: 5,
    },
    Run {
      solver: "thorough",
      problem: "route",
      history: [Point { effort: 20, value: 200.0 }, Point { effort: 80, value: 100.0 }],
      ending: :cut_off,
      spent: 100,
    },
  ]

  comparison = profiles.compare([Problem { name: "route", goal: :minimize }], runs)
  for lead in comparison.leads() { Console.print("from {lead.start}: {lead.leaders.join(", ")}") }

  for turn in comparison.divide(50).turns { Console.print("run {turn.solver} for {turn.effort}") }
}
```
Nobody leads at first, `quick` leads from 5 and `thorough` from 80, and a budget of 50 is best spent
by running `quick` for 5. demo/main.stet prints a fuller report.

## What goes in
- **Effort** is a whole number from 0, in any one unit, such as evaluations or milliseconds. Check a
  number from outside with `Effort.of(n)`, and likewise `Gap.of`, `Finite.of` and `Strictness.of`.
- **A problem** minimizes unless it has `goal: :maximize`. If you give it a `best_known` that's worse
  than its `baseline` by that goal, the comparison is refused. Without both of those, a forgotten
  goal goes unnoticed.
- **A run** ends as `:finished`, `:cut_off` or `:failed`. Its history may be empty or unsorted. Every
  solver needs at least one run on every problem, so record a crash at startup as a failed run.
- **A point** doesn't count if it has `is_valid: false`, if its value is infinite or NaN, or if it
  came after the run's cutoff.
- **A placeholder for "nothing yet" counts** like any other finite value, so mark such points
  `is_valid: false`. Otherwise one can become the baseline, and hide a large difference. If two
  solvers write 1e20 at effort 0, and then get to 5,000 and to 10, both reach every default target.
  They tie, and a division may run only the worse one.
- **Targets** are `best + gap * (baseline - best)`. The best is the best valid value of any run, and
  the baseline is the median of the runs' first valid values. The gaps are 0.5, 0.1, 0.01, 0.001 and
  0.0001 unless you pass your own. Adding runs can move the targets, so to hold them still, give the
  Problem its `best_known` and `baseline`. They still move if a run beats that `best_known`.
- **A solver that logs only its final value** can make that median equal the best valid value that
  any run found. The baseline is then the median of just the first values that are worse, if there
  are any. A `best_known` plays no part in this. Final values that are merely close to the best can
  still crowd the targets together, so give a `baseline` in such a study.
- **A target is the number that you'd work out by hand.** The best, the baseline and the gap are each
  taken as the shortest decimal that reads back as that float. The exact answer is rounded once, to
  the nearest float, with a tie going to the even one. There's no tolerance, so a value just worse
  than the target misses. The limit is that a third is taken as 0.3333333333333333, so a third of the
  way from 0 to 90 is 29.999999999999996.

## What comes out
`compare(problems, runs, gaps)` returns a Comparison, or fails with a Refusal that says what's wrong.

| Call or field | What it gives |
|-|-|
| `comparison.targets` | Each problem's targets, by its name |
| `comparison.profiles`, `profile(solver)` | Each solver's Profile |
| `comparison.leads()`, `leaders_at(budget)` | The budgets where the leaders change, and where cutoffs put a lead in doubt |
| `comparison.contests(budget, strictness)` | For each pair of solvers, the difference in their shares, their margin, and which is clearly ahead, in all and on each problem alone |
| `comparison.contenders(budget, strictness)` | The solvers that nobody is clearly ahead of |
| `comparison.clear_leads(strictness)` | The leads whose sole leader is at some budget clearly ahead of every other solver, with the first and last such budgets |
| `comparison.complements(budget)` | Pairs of solvers, by how much choosing between them for each target gains over the better one, and how much of that is sure despite cutoffs |
| `comparison.divide(budget, minimum_turn)` | Turns of effort, what's left unspent, and the expected share of the targets |
| `comparison.only(problems)` | The same comparison, on some of its problems, in their original order and once each |
| `profile.tally(budget)` | The attempts, how many were reached or are undecided, and the share |
| `profile.curve()` | The tally at each budget where it changes |
| `profile.trials` | For each target, every run's outcome, `median_effort()` and `expected_effort()` |
| `profile.summaries` | For each problem, the runs that were cut off or failed, and the points that didn't count |

An *attempt* is one run's try at one target. A *share* is the part of the attempts that succeeded,
with every problem weighing the same however often it was run. Past its cutoff, an attempt that fell
short is *undecided*. It still counts against `share`, and `best_case_share` shows how much of a
difference that could make, with the targets as they are. Divisions, `leaders_at` and a pair's
`share` and `gain` count an undecided attempt as a miss.

So two solvers that were cut off early on different problems can have a large gain, though they might
have done just the same had they run on. A pair's `sure_gain` is the least that its gain could be,
however their undecided attempts had ended, with the targets as they are. If neither has any, it
equals the gain. Pairs are ordered by their gain, so look at both.

A division keeps giving the next step to the solver that adds the most share for its effort. Cheap
steps can leave too little for a large one, so where it does better, it takes a *shortcut*: it stops
early, and ends with the one step that adds the most share. What a shortcut leaves stays unspent.
A division assumes that each solver runs once, can be paused and resumed, and is independent of the
others. It's a heuristic, and its share is measured on the runs that it was fitted to, so expect less
on new problems.

A *turn* is all that one solver runs before another takes over. Switching isn't free, so you can pass
a *minimum turn*, as in `divide(60_000, minimum_turn: 1000)`. It's an effort, and it's 0 unless you
give one. Each step takes a solver to one of its recorded successes. If it starts a new turn and is
shorter than the minimum, it's lengthened to the minimum, even if it's the first or a shortcut. A
step that carries on the turn under way can be any length. Steps are chosen at their full lengths: a
lengthened one costs all of its effort, gains all that the solver reaches in it, and isn't taken if
it doesn't fit or would reach nothing more. So a turn may run past a solver's last recorded success,
or past a cutoff, and the share is that of the turns as they're given.

A division never does worse than one solver alone. So if the budget itself is below the minimum, the
solver with the largest share has it all in one short turn, unless nobody would reach anything.

A typical study of 60,000 runs and 3 million points, with ten solvers and the default gaps, goes
through every call in under a second. `only` takes time in step with the problems that you name,
however many others there are. Comparing ten solvers on 20,000 problems, and then narrowing to each
in turn to ask who leads, takes about a second.

`divide` takes time in proportion to the successes times its greedy steps, with or without a minimum
turn. A run can succeed once for each gap, and each success can need a step of its own. So at worst
the time grows with the square of the runs times the gaps, (runs × gaps)², and doubling either makes
it four times as long. Such a study of 60,000 runs with the five default gaps took 129 seconds on one
machine, and 231 on another.

## Telling a lead from luck
A run's *score* is the part of its problem's targets that it has reached, or 0 if there are none.
Runs are the independent samples, and attempts aren't. To get two solvers' *margin* at a budget,
pool their m and n runs' scores on each problem, take the variance with m + n − 1 as its divisor,
and multiply by 1/m + 1/n. Sum that over the problems, take the square root, divide by the number of
problems, and multiply by the *strictness*. That's 3 unless you pass your own, from 1 to 10, and
like a gap it's taken as its shortest decimal. Undecided attempts are misses in the margin.

A solver is *clearly ahead* of another when its share, less the other's best-case share, is more
than their margin. That's decided exactly, so go by a contest's `clearly_ahead`, and don't compare
its rounded `difference` and `margin`. Of all the ways to deal two solvers' runs on each problem
between them, keeping how many each has, at most one in the strictness squared puts either clearly
ahead.

A clear lead may lapse between its `first_clear` and its `last_clear`. It has no `last_clear` if it's
still clear at the largest budget. With only one solver, there are no contests and no clear leads.

Keep these limits in mind:
- The margin is for one pair at one budget. Among many pairs, problems or budgets, luck passes it
  more often.
- **A strictness isn't a confidence level for clear leads,** since `clear_leads` looks at every
  budget. So don't take 2 for the usual 95%. As one measured example, 1,000 studies each compared two
  copies of one random solver, with 15 runs each on 20 problems. There was a clear lead in 65% of them
  at a strictness of 2, in 8.5% at 3, and in 0.6% at 4. Other studies will give other figures.
- A contender isn't shown to be as good as the leader, and more runs may separate them.
- A pair's `gain` still includes luck, and so does its `sure_gain`. To see whether two solvers really
  complement each other, look for problems in both `first_ahead_on` and `second_ahead_on`.

## What's proved
The proofs cover the calls that return or are refused, and don't rule out a panic. They rely on
Stet's own libraries, for big integers and for a float's shortest decimal. Where a rule says how
undecided attempts might have ended, the targets stay as they are.

**What `compare` records**
- It refuses just these: no runs, no gaps, a problem that's listed twice, a run on one that isn't
  listed, a finished or failed run with a point after its end, a solver with no run on some problem,
  and a problem whose `best_known` is worse than its `baseline`. It accepts everything else.
- It lists each solver once, in byte order. It records one outcome for every run at every target of
  its problem, whether or not the run reached it, under that target's own problem and gap. The
  summaries count those runs and their points exactly.
- An outcome is a success exactly when the run had a valid solution that was good enough, no later
  than its cutoff, and it's at the earliest such effort.
- A problem has targets exactly when one of its runs has a valid solution.
- Its best and its baseline each come from a valid solution or from you. No valid solution beats the
  best, and nor does your `best_known`. A `baseline` that you gave is always used.
- Unless you gave the baseline, it's worse than the best whenever some run's first valid value is.
  That it's the median described above is only tested.
- That each target lies between the best and the baseline is checked on every call. Just where it
  lies is only tested.
- Thanks to that check, if you give a `best_known` and a different `baseline`, a wrong goal can't
  reward going backward. With a best of 100 and a baseline of 10, nothing below 10 reaches a target.
- `only` keeps every solver, and the named problems' targets, outcomes and summaries, unchanged and
  with no others. The outcomes and summaries stay in their order. It returns none just when there are
  no names, or one isn't a problem here.

**Tallies and curves**
- A tally's counts of attempts, of those reached and of those undecided are exact.
- Its share is the mean, over the targets, of the successes divided by all the runs. That's worked
  out exactly, and only then rounded to a float. The best case also counts the undecided attempts.
- A run that fell short of a target still counts among the runs, so it lowers the exact share.
- A share is above 0 exactly when something was reached, and is never above its best case, or 1.
- The count reached, the share and the best case never fall as the budget grows.
- A curve leaves out no step: each of its tallies holds at every budget until the next.

**Leaders**
- `leaders_at` names exactly the solvers whose share is above 0 and unbeaten.
- `leads` names the same ones at every budget, and starts a new lead just where they change.

**Clearly ahead**
- A contest's `clearly_ahead` follows the definition above, with no rounding, and `contenders` names
  exactly the solvers that nobody is clearly ahead of, in byte order. For both, one step of the
  margin is only tested: grouping the targets by problem, to get each run's score.
- A solver that's clearly ahead has the larger exact share, however either's undecided attempts
  might have ended.
- Every leader is a contender. The proof leaves out a leader that's very slightly behind another,
  and ties with it only because their shares round to the same float.
- A clear lead's solver is the sole leader at every budget from its `start` to its `last_clear`, or
  from then on if it has none. That it's clearly ahead, and at which budgets, is only tested.

**Pairs**
- However a pair's undecided attempts might have ended, the gain that they'd give is never below its
  `sure_gain`, and one of those ways gives just that. It's worked out exactly, and only then rounded.

**Divisions**
- A division's turns and its unspent effort add up to the budget, and none of them is negative.
- Its share is the one that its turns would give if the solvers were independent, and it's never
  below the share of any one solver that's given the whole budget.
- No solver is paused for another before its turn has lasted the minimum. The last turn lasts the
  minimum too, unless the budget is below it, and then it's the whole budget.
- Choosing the turns always comes to an end.

Giving the whole budget to the best solver would meet all of those. That a division takes the greedy
steps, and so mixes solvers where they help each other, is only tested.

## What's only tested
These are tested by examples, and against a plain model on random studies. Those have up to three
solvers and three problems, with the default gaps or others, and with targets that round. Divisions
are also tried with five solvers and twelve problems, and with ties that floats would break. Margins
are also tried with four solvers that overtake each other.
- just where the baseline and the targets fall, and that removing invalid solutions never moves them
- that a target is the number worked out by hand, which is also tried on floats of every size
- the order of a narrowed comparison's `targets`
- the median and expected efforts
- where a lead comes into doubt, and that a curve has no needless step
- that each pair has one contest, their order, and a contest's `difference`, `margin` and problems
- which leads are clear, and their starts and their first and last budgets
- that luck seldom passes, by trying every deal of up to twelve runs
- that the order of the runs changes no contest, contender or clear lead
- that every pair is listed once, the pairs' `share` and `gain`, and their order by gain
- that a division's turns are the greedy ones, at budgets from 0 up, with ties broken as NOTES.md
  says, and that what it leaves unspent would reach nothing more, unless it took a shortcut or
  has a minimum turn
- which steps a minimum turn lengthens and which are then chosen, and that a minimum of 0 changes
  nothing
- that a division's share never falls as the budget grows, with or without a minimum turn

Rounding is proved to keep the shares in order, but that it gives the nearest float is only tested.
It may not for a share below 2^-52. Which Refusal you get, and its words, are tested by examples
alone. A script checks how long narrowing takes. Indexes and sums are checked at run time.
