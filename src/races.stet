// Follows every solver's standing as the budget grows, in one pass over all their attempts.

import ./margins { Margin, Strictness }
import ./profile { Change, Profile, Standing }
import ./runs { Effort }
import ./scores { Scale }

internal type Race {
  strictness: Strictness,
  steps: List<Step>,  // In order of budget.
  taken: Size,
  standings: List<Standing>,
  changed: List<List<Size>>,  // For each solver, the problem of each step that it has taken.
  duels: Map<(Size, Size), Duel>,
}

type Step { solver: Size, change: Change }

// Whether one solver was clearly ahead of another when that was last asked. Most steps are by
// neither of them, and most pairs are seldom asked about, so a duel only catches up when it is.
type Duel {
  margin: Margin,
  is_clear: Bool,
  seen: (Size, Size),  // How many steps each of the two had taken.
}

// Starts at a budget of 0.
internal fn Race.new(profiles: [Profile], scale: Scale, strictness: Strictness) -> Race {
  var steps = List<Step>()
  for solver, profile in profiles {
    steps.append(profile.changes().map(change => Step { solver, change }))
  }

  steps.sort_by_int(step => step.change.budget)
  Race {
    strictness,
    steps,
    taken: 0,
    standings: profiles.map(profile => profile.standing_at(0, scale)),
    changed: profiles.map(_ => []),
    duels: Map(),
  }
}

// Returns the first and last budgets from `start` to `end` at which this solver is clearly ahead of
// all the others. A race can't go back, so `start` has to be past the last call's `end`.
internal fn Race.clear_span(
  edit self,
  solver: Size,
  start: Effort,
  end: Effort,
) -> (Effort, Effort)? {
  require start <= end

  claim if result is some((first, last)) { start <= first <= last <= end }

  var span: (Effort, Effort)? = none, budget = start
  loop {
    invariant if span is some((first, last)) { start <= first <= last < budget }

    steady_until = min(@advance_to(budget), end)
    if @is_ahead_of_all(solver) { span = (span?.0 else budget, steady_until) }
    if steady_until == end { return span }
    budget = steady_until + 1
  }
}

// Takes every step up to this budget, and returns the last budget before the next step.
fn Race.advance_to(edit self, budget: Effort) -> Effort {
  claim result >= budget

  while @taken < @steps.size {
    step = @steps[@taken]
    if step.change.budget > budget { return step.change.budget - 1 }
    @standings[step.solver].apply(step.change)
    @changed[step.solver].push(step.change.problem)
    @taken += 1
  }

  Int.max_value()
}

fn Race.is_ahead_of_all(edit self, solver: Size) -> Bool {
  for rival in 0..@standings.size {
    if rival != solver and not @is_ahead(solver, rival) { return false }
  }

  true
}

fn Race.is_ahead(edit self, solver: Size, rival: Size) -> Bool {
  ours = @standings[solver]
  theirs = @standings[rival]
  seen = (@changed[solver].size, @changed[rival].size)
  edit duel = @duels.get_or_insert_by((solver, rival), () => {
    margin = Margin(ours.samples, theirs.samples, @strictness)
    Duel { is_clear: margin.separates(ours.score, theirs.best_case), margin, seen }
  })

  if duel.seen != seen {
    for problem in @changed[solver][duel.seen.0..] + @changed[rival][duel.seen.1..] {
      duel.margin.update(problem, ours.samples[problem], theirs.samples[problem])
    }

    duel.is_clear = duel.margin.separates(ours.score, theirs.best_case)
    duel.seen = seen
  }

  duel.is_clear
}
