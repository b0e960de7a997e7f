// Why every profile lists the same targets in the same order, and why narrowing by their positions
// keeps just the named problems.

part of comparison

proof fn lists_follow_the_problems(
  profile: Profile,
  other: Profile,
  runs: [Run],
  problems: [Problem],
  targets: Map<Text, Targets>,
  gaps: [Gap],
) {
  require is_from_its_runs(profile, problems, runs, targets, gaps)
  require is_from_its_runs(other, problems, runs, targets, gaps)
  require have_own_names(problems)

  claim list_the_same_problems(profile, other) and is_laid_out_like(profile, other)
}

proof fn the_index_has_every_problem(comparison: Comparison, name: Str) {
  claim comparison.has_problem(name) == comparison.positions.has(name)

  spec first = comparison.profiles[0]
  if comparison.positions.get(name) is some(at) {
    prove first.trials[at * first.gap_count()].problem == name
  }
}

spec fn are_ascending(kept: [Size]) -> Bool {
  every at, position in kept {
    every earlier in kept[..at] { earlier < position }
  }
}

// Just where the named problems come, in order and once each.
spec fn are_positions_of(kept: [Size], names: [Str], summaries: [Summary]) -> Bool {
  are_ascending(kept)
    and (every position in kept { position < summaries.size })
    and every at, summary in summaries { names.has(summary.problem) == kept.has(at) }
}

proof fn keeping_leaves_a_part(
  narrowed: Profile,
  whole: Profile,
  first: Profile,
  kept: [Size],
  names: [Str],
) {
  require narrowed.keeps(whole, kept), is_laid_out_like(whole, first)
  require are_positions_of(kept, names, first.summaries)

  claim narrowed.is_part_of(whole, names)

  kept_summaries_are_the_named(narrowed.summaries, whole.summaries, kept, names)
  kept_rows_are_the_named(whole.trials, whole.gap_count(), whole.summaries.size, kept, names)
}

proof fn kept_summaries_are_the_named(
  some_of: [Summary],
  all: [Summary],
  kept: [Size],
  names: [Str],
) {
  require are_positions_of(kept, names, all), some_of.size == kept.size
  require every at, position in kept { identical(some_of[at], all[position]) }

  claim identical(some_of, all.filter(summary => names.has(summary.problem)))

  if all.size > 0 {
    spec before = if kept.last() == all.size - 1 { kept.size - 1 } else { kept.size }
    kept_summaries_are_the_named(some_of[..before], all[..all.size - 1], kept[..before], names)
  }
}

// This is about the first `count` rows.
proof fn kept_rows_are_the_named(
  all: [Trials],
  width: Int,
  count: Int,
  kept: [Size],
  names: [Str],
) {
  require width > 0, count >= 0, count * width <= all.size
  require are_ascending(kept), every position in kept { position < count }
  require every at in 0..count * width {
    names.has(all[at].problem) == kept.any(position => position == at / width)
  }

  decreases count

  claim identical(
    rows_at(all, width, kept),
    all[..count * width].filter(trials => names.has(trials.problem)),
  )

  if count > 0 {
    spec last = count - 1
    spec row = row_at(all, width, last)
    spec before = if kept.last() == last { kept.size - 1 } else { kept.size }
    kept_rows_are_the_named(all, width, last, kept[..before], names)
    if before < kept.size {
      filter_all(row, trials => names.has(trials.problem))
    } else {
      filter_none(row, trials => names.has(trials.problem))
    }
  }
}

proof fn keeping_keeps_the_layout(
  narrowed: Profile,
  whole: Profile,
  narrowed_first: Profile,
  first: Profile,
  kept: [Size],
) {
  require narrowed.keeps(whole, kept), narrowed_first.keeps(first, kept), are_ascending(kept)
  require list_the_same_problems(whole, first), is_laid_out_like(whole, first), first.is_in_rows()

  claim list_the_same_problems(narrowed, narrowed_first)
  claim is_laid_out_like(narrowed, narrowed_first)

  kept_rows_follow_their_summaries(narrowed, whole, kept)
  kept_rows_follow_their_summaries(narrowed_first, first, kept)
}

proof fn kept_rows_follow_their_summaries(narrowed: Profile, whole: Profile, kept: [Size]) {
  require narrowed.keeps(whole, kept), whole.is_in_rows()

  claim narrowed.is_in_rows() and narrowed.gap_count() == whole.gap_count()

  kept_rows_are_whole(whole, kept)
}

proof fn kept_rows_are_whole(whole: Profile, kept: [Size]) {
  require whole.is_in_rows(), every position in kept { position < whole.summaries.size }

  spec width = whole.gap_count()
  spec rows = rows_at(whole.trials, width, kept)

  claim rows.size == kept.size * width
  claim every at, trials in rows {
    kept.get(at / width) is some(position) and whole.summaries[position].problem == trials.problem
  }

  if kept.last() is some(last) {
    spec before = kept.size - 1
    spec row = row_at(whole.trials, width, last)
    kept_rows_are_whole(whole, kept[..before])
    prove every trials in row { trials.problem == whole.summaries[last].problem }
  }
}
