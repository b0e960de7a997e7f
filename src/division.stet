// Divides one budget among the solvers.

part of comparison

pub data Division {
  turns: List<Turn>,
  unspent: Effort,  // What the turns leave of the budget.
  share: F64,       // The expected share of the targets that at least one of the solvers reaches.
}

// The effort of all this solver's turns, or none if it isn't run at all.
pub fn Division.effort_for(self, solver: Str) -> Effort? {
  claim effort_in(@turns, solver) == if result is some(effort) { effort } else { -1 }

  its_turns = @turns.filter(turn => turn.solver == solver)
  if its_turns.is_empty() { none } else { its_turns.sum(turn => turn.effort) }
}

// Divides the effort that's available for one problem, for use on problems like those compared.
// Each turn lasts at least `minimum_turn`, or else takes the whole budget.
pub fn Comparison.divide(self, budget: Effort, minimum_turn: Effort = 0) -> Division {
  claim result.turns.sum(turn => turn.effort) + result.unspent == budget
  claim result.share == joint_share_of(@profiles, result.turns)
  claim every profile in @profiles { result.share >= profile.share_by(budget) }
  claim every turn in result.turns { turn.effort >= min(minimum_turn, budget) }

  // Whatever the budget, nobody is paused for another before the minimum.
  claim every at in 1..result.turns.size { result.turns[at - 1].effort >= minimum_turn }

  if budget < minimum_turn {
    @divide_below_the_minimum(budget)
  } else {
    @divide_greedily(budget, minimum_turn)
  }
}

// No step fits in a budget that's below the minimum turn. But a division mustn't do worse than one
// solver alone, and a lone solver is paused for nobody, so the best one has the whole budget.
fn Comparison.divide_below_the_minimum(self, budget: Effort) -> Division {
  claim @is_sound_division(result, budget)
  claim result.turns.size <= 1 and every turn in result.turns { turn.effort == budget }

  (best, share) = @best_alone(budget)
  if share == 0.0 { return @division_of([], budget) }

  @one_turn(best, budget, budget)
}

fn Comparison.divide_greedily(self, budget: Effort, minimum_turn: Effort) -> Division {
  proved require minimum_turn <= budget

  claim @is_sound_division(result, budget)
  claim every turn in result.turns { turn.effort >= minimum_turn }

  var plan = Plan(@profiles, @target_count(), budget, minimum_turn)
  plan.fill()
  greedy = @division_of(plan.turns, plan.unspent)
  (best, share) = @best_alone(budget)
  if greedy.share >= share { return greedy }

  // The plan compares floats, so it can miss that a solver does very slightly better alone.
  needed = @profiles[best].last_success_by(budget) else panic("only a success gives a share")
  effort = max(needed, minimum_turn)
  proof covering_its_successes_keeps_the_share(@profiles[best], budget, effort)
  @one_turn(best, effort, budget)
}

// The position of the first solver that has the largest share at this budget, and that share.
fn Comparison.best_alone(self, budget: Effort) -> (Size, F64) {
  claim result.0 < @profiles.size and result.1 == @profiles[result.0].share_by(budget)
  claim every profile in @profiles { profile.share_by(budget) <= result.1 }

  shares = @profiles.map(profile => profile.tally(budget).share)
  best = shares.find_max_by(share => share) else panic("a comparison has a solver")
  (best, shares[best])
}

fn Comparison.one_turn(self, solver: Size, effort: Effort, budget: Effort) -> Division {
  proved require solver < @profiles.size and effort <= budget

  claim result.turns.size == 1 and result.turns[0].effort == effort
  claim result.unspent == budget - effort
  claim result.share == joint_share_of(@profiles, result.turns)
  claim result.share >= @profiles[solver].share_by(effort)

  division = @division_of([Turn { solver: @profiles[solver].solver, effort }], budget - effort)
  proof joining_others_never_shares_less(@profiles, division.turns, solver)
  division
}

fn Comparison.division_of(self, turns: [Turn], unspent: Effort) -> Division {
  claim identical(result.turns, turns) and result.unspent == unspent
  claim result.share == joint_share_of(@profiles, result.turns)

  var division = Division { turns, unspent, share: 0.0 }
  division.share = @joint_share(division)
  division
}

// The plan's floats are only good enough to choose by. This is exact, so that it can be compared
// with a single solver's share.
fn Comparison.joint_share(self, division: Division) -> F64 {
  claim result == joint_share_of(@profiles, division.turns)

  var certain = Numerator.from_int(1)
  var miss_chances = List.filled(@target_count(), certain)
  for solver, profile in @profiles {
    invariant miss_chances.size == @target_count()

    // The chances are exact for the solvers so far, whichever scales they were counted on.
    invariant are_miss_chances(miss_chances, certain.value(), @profiles[..solver], division.turns)

    spec before = miss_chances
    spec was_certain = certain.value()
    if division.effort_for(profile.solver) is some(effort) {
      scale = profile.scale()
      certain = certain.mul(scale.target)
      reached = profile.numerators_at(effort, scale)
      miss_chances = List.filled_by(reached.size, target => {
        miss_chances[target].mul(scale.target.sub(reached[target]))
      })

      proof a_solver_joins(
        @profiles[..solver + 1],
        division.turns,
        before,
        was_certain,
        miss_chances,
        scale.target.value(),
      )
    } else {
      proof a_solver_stays_out(@profiles[..solver + 1], division.turns, before, was_certain)
    }
  }

  numerator = numerators.total(miss_chances.map(missed => certain.sub(missed)))
  proof miss_chances_give_the_share(@profiles, division.turns, miss_chances, certain.value())
  Scale.with_target(certain, @target_count()).share(numerator)
}

// The claims are written in terms of these definitions.

// It accounts for the whole budget, has the share of its turns, and matches any one solver.
spec fn Comparison.is_sound_division(self, division: Division, budget: Int) -> Bool {
  division.turns.sum(turn => turn.effort) + division.unspent == budget
    and division.share == joint_share_of(@profiles, division.turns)
    and every profile in @profiles { division.share >= profile.share_by(budget) }
}

// The mean, over the targets, of the chance that not all the solvers miss.
pub spec fn joint_share_of(profiles: [Profile], turns: [Turn]) -> F64 {
  opaque

  targets = profiles.first()?.trials.size else 0
  rounded(joint_numerator(profiles, turns, targets), joint_unit(profiles) * targets)
}

spec fn joint_numerator(profiles: [Profile], turns: [Turn], targets: Int) -> Int {
  range_list(0, targets).sum(target => joint_unit(profiles) - all_miss(profiles, turns, target))
}

// A chance of 1, in the units of `all_miss`.
spec fn joint_unit(profiles: [Profile]) -> Int {
  last = profiles.last() else return 1
  joint_unit(profiles[..profiles.size - 1]) * product_of_runs(last.trials)
}

// The chance that every solver misses a target, if they're independent.
spec fn all_miss(profiles: [Profile], turns: [Turn], target: Int) -> Int {
  last = profiles.last() else return 1
  all_miss(profiles[..profiles.size - 1], turns, target)
    * one_misses(last, turns, target, product_of_runs(last.trials))
}

spec fn one_misses(profile: Profile, turns: [Turn], target: Int, unit: Int) -> Int {
  trials = profile.trials.get(target) else return unit
  unit - part_of(trials, unit, effort_in(turns, profile.solver), :recorded)
}
