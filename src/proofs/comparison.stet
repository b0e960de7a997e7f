// Why every profile lists the same targets, in the same order.

part of comparison

proof fn lists_follow_the_problems(
  profile: Profile,
  other: Profile,
  runs: [Run],
  problems: [Problem],
  targets: Map<Text, Targets>,
  gaps: [Gap],
) {
  require is_from_its_runs(profile, problems, runs, targets, gaps)
  require is_from_its_runs(other, problems, runs, targets, gaps)

  claim list_the_same_problems(profile, other)
}

proof fn narrowing_keeps_lists_alike(all: [Trials], others: [Trials], names: Set<Str>) {
  require are_alike(all, others)

  claim are_alike(
    all.filter(trials => names.has(trials.problem)),
    others.filter(trials => names.has(trials.problem)),
  )

  if all.size > 0 {
    narrowing_keeps_lists_alike(all[..all.size - 1], others[..all.size - 1], names)
  }
}

proof fn a_set_keeps_the_same_problems(profile: Profile, names: Set<Str>, problems: [Str]) {
  require every name: Str { names.has(name) == problems.has(name) }

  claim identical(
    profile.summaries.filter(summary => names.has(summary.problem)),
    profile.summaries.filter(summary => problems.has(summary.problem)),
  )

  claim identical(
    profile.trials.filter(trials => names.has(trials.problem)),
    profile.trials.filter(trials => problems.has(trials.problem)),
  )
}
