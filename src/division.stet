// Divides one budget among the solvers.

part of comparison

pub data Division {
  turns: List<Turn>,
  unspent: Effort,  // What the turns leave of the budget.
  share: F64,       // The expected share of the targets that at least one of the solvers reaches.
}

// The effort of all this solver's turns, or none if it isn't run at all.
pub fn Division.effort_for(self, solver: Str) -> Effort? {
  claim effort_in(@turns, solver) == if result is some(effort) { effort } else { -1 }

  its_turns = @turns.filter(turn => turn.solver == solver)
  if its_turns.is_empty() { none } else { its_turns.sum(turn => turn.effort) }
}

// Divides the effort that's available for one problem, for use on problems like those compared.
// Each turn lasts at least `minimum_turn`, or else takes the whole budget.
pub fn Comparison.divide(self, budget: Effort, minimum_turn: Effort = 0) -> Division {
  claim result.turns.sum(turn => turn.effort) + result.unspent == budget
  claim result.share == joint_share_of(@profiles, result.turns)
  claim every profile in @profiles { result.share >= profile.share_by(budget) }
  claim every turn in result.turns { turn.effort >= min(minimum_turn, budget) }

  // Whatever the budget, nobody is paused for another before the minimum.
  claim every at in 1..result.turns.size { result.turns[at - 1].effort >= minimum_turn }

  var mixed = Plan(@profiles, @target_count(), budget, minimum_turn)
  mixed.fill()
  greedy = @division_of(mixed)
  shares = @profiles.map(profile => profile.tally(budget).share)
  best = shares.find_max_by(share => share) else panic("a comparison has a solver")
  if greedy.share >= shares[best] { return greedy }

  // The plan compares floats, so it can miss that a solver does very slightly better alone. It also
  // has no turns if the budget is below the minimum, though a solver alone is paused for nobody.
  shortest = min(minimum_turn, budget)
  var alone = Plan(@profiles, @target_count(), budget, shortest)
  if @profiles[best].last_success_by(budget) is some(effort) {
    alone.give(best, max(effort, shortest))
  }

  division = @division_of(alone)
  proof joining_others_never_shares_less(@profiles, division.turns, best)
  proof covering_its_successes_keeps_the_share(
    @profiles[best],
    budget,
    effort_in(division.turns, @profiles[best].solver),
  )

  division
}

fn Comparison.division_of(self, plan: Plan) -> Division {
  claim identical(result.turns, plan.turns) and result.unspent == plan.unspent
  claim result.share == joint_share_of(@profiles, result.turns)

  var division = Division { turns: plan.turns, unspent: plan.unspent, share: 0.0 }
  division.share = @joint_share(division)
  division
}

// The plan's floats are only good enough to choose by. This is exact, so that it can be compared
// with a single solver's share.
fn Comparison.joint_share(self, division: Division) -> F64 {
  claim result == joint_share_of(@profiles, division.turns)

  var certain = Score.from_int(1)
  var miss_chances = List.filled(@target_count(), certain)
  for solver, profile in @profiles {
    invariant miss_chances.size == @target_count()

    // The chances are exact for the solvers so far, whichever scales they were counted on.
    invariant are_miss_chances(miss_chances, certain.value(), @profiles[..solver], division.turns)

    spec before = miss_chances
    spec was_certain = certain.value()
    if division.effort_for(profile.solver) is some(effort) {
      scale = profile.scale()
      certain = certain.mul(scale.target)
      reached = profile.scores_at(effort, scale)
      miss_chances = List.filled_by(reached.size, target => {
        miss_chances[target].mul(scale.target.sub(reached[target]))
      })

      proof a_solver_joins(
        @profiles[..solver + 1],
        division.turns,
        before,
        was_certain,
        miss_chances,
        scale.target.value(),
      )
    } else {
      proof a_solver_stays_out(@profiles[..solver + 1], division.turns, before, was_certain)
    }
  }

  score = scores.total(miss_chances.map(missed => certain.sub(missed)))
  proof miss_chances_give_the_share(@profiles, division.turns, miss_chances, certain.value())
  Scale.with_target(certain, @target_count()).share(score)
}

// The claims are written in terms of these definitions.

// The mean, over the targets, of the chance that not all the solvers miss.
pub spec fn joint_share_of(profiles: [Profile], turns: [Turn]) -> F64 {
  opaque

  targets = profiles.first()?.trials.size else 0
  rounded(joint_score(profiles, turns, targets), joint_unit(profiles) * targets)
}

spec fn joint_score(profiles: [Profile], turns: [Turn], targets: Int) -> Int {
  range_list(0, targets).sum(target => joint_unit(profiles) - all_miss(profiles, turns, target))
}

// A chance of 1, in the units of `all_miss`.
spec fn joint_unit(profiles: [Profile]) -> Int {
  last = profiles.last() else return 1
  joint_unit(profiles[..profiles.size - 1]) * product_of_runs(last.trials)
}

// The chance that every solver misses a target, if they're independent.
spec fn all_miss(profiles: [Profile], turns: [Turn], target: Int) -> Int {
  last = profiles.last() else return 1
  all_miss(profiles[..profiles.size - 1], turns, target)
    * one_misses(last, turns, target, product_of_runs(last.trials))
}

spec fn one_misses(profile: Profile, turns: [Turn], target: Int, unit: Int) -> Int {
  trials = profile.trials.get(target) else return unit
  unit - part_of(trials, unit, effort_in(turns, profile.solver), :recorded)
}
