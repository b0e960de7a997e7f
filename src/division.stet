// Divides one budget among the solvers.

part of comparison

pub data Division {
  turns: List<Turn>,
  unspent: Effort,  // No recorded run suggests that spending this would reach another target.
  share: F64,       // The expected share of the targets that at least one of the solvers reaches.
}

// The effort of all this solver's turns, or none if it isn't run at all.
pub fn Division.effort_for(self, solver: Str) -> Effort? {
  its_turns = @turns.filter(turn => turn.solver == solver)
  if its_turns.is_empty() { none } else { its_turns.sum(turn => turn.effort) }
}

// Divides the effort that's available for one problem, for use on problems like those compared.
pub fn Comparison.divide(self, budget: Effort) -> Division {
  claim result.turns.sum(turn => turn.effort) + result.unspent == budget

  greedy = @completed(Plan(@profiles, @target_count(), budget))
  shares = @profiles.map(profile => profile.tally(budget).share)
  best = shares.find_max_by(share => share) else panic("a comparison has a solver")
  if greedy.share >= shares[best] { return greedy }

  // Cheap gains left too little for a solver that would have done better alone, so it goes first.
  var plan = Plan(@profiles, @target_count(), budget)
  plan.give_all_it_can_use(best)
  @completed(plan)
}

fn Comparison.completed(self, take plan: Plan) -> Division {
  plan.fill()
  var division = Division { turns: plan.turns, unspent: plan.unspent, share: 0.0 }
  division.share = @joint_share(@profiles.map(profile => division.effort_for(profile.solver)))
  division
}

// The plan's floats are only good enough to choose by. This is exact, so that it can be compared
// with a single solver's share.
fn Comparison.joint_share(self, efforts: [Effort?]) -> F64 {
  var certain = Score.from_int(1)
  var miss_chances = List.filled(@target_count(), certain)
  for solver, profile in @profiles {
    effort = efforts[solver] else continue
    scale = profile.scale()
    certain = certain.mul(scale.target)
    for target, score in profile.scores_at(effort, scale) {
      miss_chances[target] = miss_chances[target].mul(scale.target.sub(score))
    }
  }

  Scale.with_target(certain, @target_count())
    .share(scores.total(miss_chances.map(missed => certain.sub(missed))))
}
