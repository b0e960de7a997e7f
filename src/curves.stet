// A solver's tally at every budget, worked out in one pass over its attempts.

part of profile

// Returns the tally at a budget of 0, and then at each budget where it changes. Each one holds
// until the next, so draw them as steps.
pub fn Profile.curve(self) -> List<Tally> {
  // Nothing is left out, so the curve gives the tally at every budget.
  claim @is_traced_by(result)

  // Its count and its share never fall.
  claim every at in 1..result.size {
    result[at - 1].reached <= result[at].reached and result[at - 1].share <= result[at].share
  }

  scale = @scale()
  worths = @trials.map(trials => scale.worth(trials))
  var tally = @empty_tally(), numerator = numerators.zero(), best_case = numerators.zero()
  var curve = List<Tally>()

  changes = @changes_by_budget()
  spec unit = scale.target.value()
  prove every at, trials in @trials { worths[at].value() == unit / trials.outcomes.size }
  for at, change in changes {
    invariant tally.attempts == @trials.sum(trials => trials.outcomes.size)
    invariant tally.reached == changes[..at].count(each => each.is_success)
    invariant tally.undecided == changes[..at].count(each => not each.is_success)
    invariant numerator.value() == changes[..at].sum(each => @credit_for(each, unit, :recorded))
    invariant best_case.value() == changes[..at].sum(each => @credit_for(each, unit, :best_case))
    invariant tally.budget == if at == 0 { 0 } else { changes[at - 1].budget }
    invariant @is_traced_up_to(curve, tally.budget)

    if change.budget > tally.budget {
      done = tally.with_shares(scale, numerator, best_case)
      proof tally_holds(self, changes, at, unit, done, change.budget)
      proof one_more_tally(self, curve, done, change.budget)
      curve.push(done)
      tally.budget = change.budget
    }

    worth = worths[change.trials_at]
    if change.is_success {
      tally.reached += 1
      numerator = numerator.add(worth)
    } else {
      tally.undecided += 1
    }

    best_case = best_case.add(worth)
  }

  last = tally.with_shares(scale, numerator, best_case)
  proof tally_holds(self, changes, changes.size, unit, last, Int.max_value() + 1)
  proof one_more_tally(self, curve, last, Int.max_value() + 1)
  curve.push(last)
  proof a_curve_never_falls(self, curve)
  curve
}

fn Tally.with_shares(self, scale: Scale, numerator: Numerator, best_case: Numerator) -> Tally {
  Tally { ..self, share: scale.share(numerator), best_case_share: scale.share(best_case) }
}

fn Profile.empty_tally(self) -> Tally {
  Tally {
    budget: 0,
    attempts: @attempts(),
    reached: 0,
    undecided: 0,
    share: 0.0,
    best_case_share: 0.0,
  }
}

fn Profile.changes_by_budget(self) -> List<Change> {
  claim result.sorted((a, b) => a.budget < b.budget)
  claim every change in result { change.trials_at < @trials.size }
  claim is_permutation(result, changes_of(@trials))

  var changes = @changes()
  changes.sort_by_int(change => change.budget)
  changes
}

// The claims are written in terms of these definitions.

// The budgets start at 0 and go up, and each tally is the true one at every budget until the next.
pub spec fn Profile.is_traced_by(self, curve: [Tally]) -> Bool {
  @is_traced_up_to(curve, Int.max_value() + 1)
}

pub spec fn Profile.is_traced_up_to(self, curve: [Tally], end: Int) -> Bool {
  start_of(curve, 0, end) == 0
    and every at, tally in curve { @holds_until(tally, start_of(curve, at + 1, end)) }
}

pub spec fn start_of(curve: [Tally], at: Int, end: Int) -> Int {
  if 0 <= at < curve.size { curve[at].budget } else { end }
}

pub spec fn Profile.holds_until(self, step: Tally, end: Int) -> Bool {
  step.budget < end and every budget in step.budget..end { @is_told_by(step, budget) }
}

pub spec fn Profile.is_told_by(self, tally: Tally, budget: Int) -> Bool {
  opaque

  tally.attempts == @trials.sum(trials => trials.outcomes.size)
    and tally.reached == @successes_by(budget)
    and tally.undecided == @undecided_by(budget)
    and tally.share == @share_by(budget)
    and tally.best_case_share == @best_case_share_by(budget)
}
