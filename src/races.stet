// Follows every solver's standing as the budget grows, in one pass over all their attempts.

import ./margins { Margin, Strictness }
import ./numerators { Scale }
import ./profile { Change, Profile, Standing }
import ./runs { Effort }

internal type Race {
  strictness: Strictness,
  changes: List<SolverChange>,  // In order of budget.
  applied: Size,
  standings: List<Standing>,
  touched: List<List<Size>>,  // For each solver, the problem of each of its changes so far.
  duels: Map<(Size, Size), Duel>,
}

type SolverChange { solver: Size, problem: Size, change: Change }

// Whether one solver was clearly ahead of another when that was last asked. Most changes are to
// neither of them, and most pairs are seldom asked about, so a duel only catches up when it is.
type Duel {
  margin: Margin,
  is_clear: Bool,
  seen: (Size, Size),  // How many changes each of the two had had.
}

// Starts at a budget of 0.
internal fn Race.new(profiles: [Profile], scale: Scale, strictness: Strictness) -> Race {
  var changes = List<SolverChange>()
  for solver, profile in profiles {
    for change in profile.changes() {
      // The standings that a race starts from already count those at 0.
      if change.budget == 0 { continue }
      changes.push(SolverChange { solver, problem: profile.problem_of(change.trials_at), change })
    }
  }

  changes.sort_by_int(next => next.change.budget)
  Race {
    strictness,
    changes,
    applied: 0,
    standings: profiles.map(profile => profile.standing_at(0, scale)),
    touched: profiles.map(_ => []),
    duels: Map(),
  }
}

// Returns the first and last budgets from `start` to `end` at which this solver is clearly ahead of
// all the others. A race can't go back, so `start` has to be past the last call's `end`.
internal fn Race.clear_span(
  edit self,
  solver: Size,
  start: Effort,
  end: Effort,
) -> (Effort, Effort)? {
  require start <= end

  claim if result is some((first, last)) { start <= first <= last <= end }

  var span: (Effort, Effort)? = none, budget = start
  loop {
    invariant if span is some((first, last)) { start <= first <= last < budget }

    steady_until = min(@advance_to(budget), end)
    if @is_ahead_of_all(solver) { span = (span?.0 else budget, steady_until) }
    if steady_until == end { return span }
    budget = steady_until + 1
  }
}

// Applies every change up to this budget, and returns the last budget before the next one.
fn Race.advance_to(edit self, budget: Effort) -> Effort {
  claim result >= budget

  while @applied < @changes.size {
    next = @changes[@applied]
    if next.change.budget > budget { return next.change.budget - 1 }
    @standings[next.solver].apply(next.problem, next.change)
    @touched[next.solver].push(next.problem)
    @applied += 1
  }

  Int.max_value()
}

fn Race.is_ahead_of_all(edit self, solver: Size) -> Bool {
  for rival in 0..@standings.size {
    if rival != solver and not @is_ahead(solver, rival) { return false }
  }

  true
}

fn Race.is_ahead(edit self, solver: Size, rival: Size) -> Bool {
  ours = @standings[solver]
  theirs = @standings[rival]
  seen = (@touched[solver].size, @touched[rival].size)
  edit duel = @duels.get_or_insert_by((solver, rival), () => {
    margin = Margin(ours.samples, theirs.samples, @strictness)
    Duel { is_clear: margin.separates(ours.recorded, theirs.best_case), margin, seen }
  })

  if duel.seen != seen {
    for problem in @touched[solver][duel.seen.0..] + @touched[rival][duel.seen.1..] {
      duel.margin.update(problem, ours.samples[problem], theirs.samples[problem])
    }

    duel.is_clear = duel.margin.separates(ours.recorded, theirs.best_case)
    duel.seen = seen
  }

  duel.is_clear
}
