// Why a division's share is that of its turns, and is never below one solver's.

part of comparison

proof fn chances_are_fractions(profiles: [Profile], turns: [Turn], target: Int) {
  claim is_fraction(all_miss(profiles, turns, target), joint_unit(profiles))

  if profiles.last() is some(last) {
    others = profiles[..profiles.size - 1]
    chances_are_fractions(others, turns, target)
    one_chance_is_a_fraction(last, turns, target)
  }
}

proof fn one_chance_is_a_fraction(profile: Profile, turns: [Turn], target: Int) {
  spec unit = product_of_runs(profile.trials)

  claim is_fraction(one_misses(profile, turns, target, unit), unit)

  // Every count of runs divides the unit, so no part of it is rounded.
  product_is_a_unit(profile.trials)
}

proof fn fractions_multiply(a: Int, b: Int, c: Int, d: Int) {
  require is_fraction(a, b), is_fraction(c, d)

  claim is_fraction(a * c, b * d)
  claim a * c * d <= c * (b * d)
}

// Each chance, out of `certain`, is the chance that all these solvers miss its target.
spec fn are_miss_chances(
  chances: [Numerator],
  certain: Int,
  profiles: [Profile],
  turns: [Turn],
) -> Bool {
  certain > 0 and every target, chance in chances {
    is_miss_chance(chance.value(), certain, profiles, turns, target)
  }
}

spec fn is_miss_chance(
  chance: Int,
  certain: Int,
  profiles: [Profile],
  turns: [Turn],
  target: Int,
) -> Bool {
  opaque

  chance * joint_unit(profiles) == all_miss(profiles, turns, target) * certain
}

// The last solver misses the target `missed` times out of `unit`.
proof fn one_chance_follows(
  profiles: [Profile],
  turns: [Turn],
  target: Int,
  chance: Int,
  certain: Int,
  missed: Int,
  unit: Int,
) {
  require profiles.size > 0

  spec last = profiles[profiles.size - 1]
  spec others = profiles[..profiles.size - 1]
  spec product = product_of_runs(last.trials)

  require is_miss_chance(chance, certain, others, turns, target)
  require missed * product == one_misses(last, turns, target, product) * unit

  claim is_miss_chance(chance * missed, certain * unit, profiles, turns, target)
}

proof fn misses_are_in_proportion(profile: Profile, turns: [Turn], target: Int, unit: Int) {
  require is_unit_for(profile.trials, unit)

  spec product = product_of_runs(profile.trials)

  claim one_misses(profile, turns, target, unit) * product
    == one_misses(profile, turns, target, product) * unit

  product_is_a_unit(profile.trials)
  if profile.trials.get(target) is some(trials) {
    shares.parts_are_in_proportion(
      trials,
      unit,
      product,
      effort_in(turns, profile.solver),
      :recorded,
    )
  }
}

proof fn a_solver_joins(
  profiles: [Profile],
  turns: [Turn],
  before: [Numerator],
  certain: Int,
  after: [Numerator],
  unit: Int,
) {
  require profiles.size > 0, after.size == before.size

  spec last = profiles[profiles.size - 1]

  require is_unit_for(last.trials, unit)
  require are_miss_chances(before, certain, profiles[..profiles.size - 1], turns)
  require every target, chance in after {
    chance.value() == before[target].value() * one_misses(last, turns, target, unit)
  }

  claim are_miss_chances(after, certain * unit, profiles, turns)

  prove every target, chance in after {
    is_miss_chance(chance.value(), certain * unit, profiles, turns, target)
  } by {
    misses_are_in_proportion(last, turns, target, unit)
    missed = one_misses(last, turns, target, unit)
    one_chance_follows(profiles, turns, target, before[target].value(), certain, missed, unit)
  }
}

proof fn a_solver_stays_out(
  profiles: [Profile],
  turns: [Turn],
  chances: [Numerator],
  certain: Int,
) {
  require profiles.size > 0

  spec last = profiles[profiles.size - 1]

  require effort_in(turns, last.solver) == -1
  require are_miss_chances(chances, certain, profiles[..profiles.size - 1], turns)

  claim are_miss_chances(chances, certain, profiles, turns)

  prove every trials in last.trials { trials.successes_by(-1) == 0 }
  prove every target, chance in chances {
    is_miss_chance(chance.value(), certain, profiles, turns, target)
  } by {
    one_chance_follows(profiles, turns, target, chance.value(), certain, 1, 1)
  }
}

proof fn joint_numerator_is_a_fraction(profiles: [Profile], turns: [Turn], targets: Int) {
  require targets >= 0

  claim joint_unit(profiles) > 0
  claim 0 <= joint_numerator(profiles, turns, targets) <= joint_unit(profiles) * targets

  chances_are_fractions(profiles, turns, targets - 1)
  if targets > 0 { joint_numerator_is_a_fraction(profiles, turns, targets - 1) }
}

proof fn totals_are_in_proportion(
  profiles: [Profile],
  turns: [Turn],
  chances: [Numerator],
  certain: Int,
) {
  require are_miss_chances(chances, certain, profiles, turns)

  claim chances.sum(missed => certain - missed.value()) * joint_unit(profiles)
    == joint_numerator(profiles, turns, chances.size) * certain

  if chances.last() is some(last) {
    totals_are_in_proportion(profiles, turns, chances[..chances.size - 1], certain)
    prove is_miss_chance(last.value(), certain, profiles, turns, chances.size - 1)
    prove last.value() * joint_unit(profiles)
      == all_miss(profiles, turns, chances.size - 1) * certain
  }
}

proof fn miss_chances_give_the_share(
  profiles: [Profile],
  turns: [Turn],
  chances: [Numerator],
  certain: Int,
) {
  require profiles.size > 0, chances.size == profiles[0].trials.size
  require are_miss_chances(chances, certain, profiles, turns)

  spec numerator = chances.sum(missed => certain - missed.value())

  claim is_fraction(numerator, certain * chances.size)
  claim rounded(numerator, certain * chances.size) == joint_share_of(profiles, turns)

  joint_numerator_is_a_fraction(profiles, turns, chances.size)
  totals_are_in_proportion(profiles, turns, chances, certain)
  joint = joint_numerator(profiles, turns, chances.size)
  shares.equal_means_round_alike(numerator, certain, joint, joint_unit(profiles), chances.size)
}

proof fn all_miss_no_more_than_one(profiles: [Profile], turns: [Turn], solver: Int, target: Int) {
  require 0 <= solver < profiles.size

  spec unit = product_of_runs(profiles[solver].trials)
  spec missed = one_misses(profiles[solver], turns, target, unit)

  claim all_miss(profiles, turns, target) * unit <= missed * joint_unit(profiles)

  (last, others) = (profiles[profiles.size - 1], profiles[..profiles.size - 1])
  (chance, certain) = (all_miss(others, turns, target), joint_unit(others))
  last_unit = product_of_runs(last.trials)
  chances_are_fractions(others, turns, target)
  one_chance_is_a_fraction(last, turns, target)
  if solver == others.size {
    fractions_multiply(chance, certain, missed, unit)
  } else {
    all_miss_no_more_than_one(others, turns, solver, target)
    mul_monotonic(chance * unit, missed * certain, last_unit)
  }
}

proof fn joining_others_never_reaches_less(
  profiles: [Profile],
  turns: [Turn],
  solver: Int,
  targets: Int,
) {
  require 0 <= solver < profiles.size, 0 <= targets <= profiles[solver].trials.size

  spec all = profiles[solver].trials
  spec effort = effort_in(turns, profiles[solver].solver)

  claim numerator_of(all[..targets], product_of_runs(all), effort, :recorded) * joint_unit(profiles)
    <= joint_numerator(profiles, turns, targets) * product_of_runs(all)

  if targets > 0 {
    joining_others_never_reaches_less(profiles, turns, solver, targets - 1)
    all_miss_no_more_than_one(profiles, turns, solver, targets - 1)
    prove numerator_of(all[..targets], product_of_runs(all), effort, :recorded)
      == numerator_of(all[..targets - 1], product_of_runs(all), effort, :recorded)
        + part_of(all[targets - 1], product_of_runs(all), effort, :recorded)
  }
}

proof fn joining_others_never_shares_less(profiles: [Profile], turns: [Turn], solver: Int) {
  require 0 <= solver < profiles.size, profiles[solver].trials.size == profiles[0].trials.size

  spec effort = effort_in(turns, profiles[solver].solver)

  claim profiles[solver].share_by(effort) <= joint_share_of(profiles, turns)

  all = profiles[solver].trials
  unit = product_of_runs(all)
  product_is_a_unit(all)
  shares.any_unit_gives_the_share(all, unit, effort, :recorded)
  joint_numerator_is_a_fraction(profiles, turns, all.size)
  joining_others_never_reaches_less(profiles, turns, solver, all.size)
  (alone, joint) =
    (numerator_of(all, unit, effort, :recorded), joint_numerator(profiles, turns, all.size))
  rounding_keeps_order(alone, unit * all.size, joint, joint_unit(profiles) * all.size)
}

proof fn covering_its_successes_keeps_the_share(profile: Profile, budget: Int, effort: Int) {
  require every trials in profile.trials {
    every outcome in trials.outcomes {
      not is_success_by(outcome, budget) or is_success_by(outcome, effort)
    }
  }

  claim profile.share_by(budget) <= profile.share_by(effort)

  shares.more_credit_never_shares_less(profile.trials, budget, :recorded, effort, :recorded)
}
