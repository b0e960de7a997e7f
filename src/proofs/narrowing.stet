// Why narrowing by their positions keeps just the named problems.

part of comparison

proof fn the_index_has_every_problem(comparison: Comparison, name: Str) {
  claim comparison.has_problem(name) == comparison.positions.has(name)

  spec first = comparison.profiles[0]
  if comparison.positions.get(name) is some(at) {
    prove first.trials[at * width_of(first.trials, first.summaries)].problem == name
  }
}

spec fn are_ascending(kept: [Size]) -> Bool {
  every at, position in kept {
    every earlier in kept[..at] { earlier < position }
  }
}

// Just where the named problems come, in order and once each.
spec fn are_positions_of(kept: [Size], names: [Str], summaries: [Summary]) -> Bool {
  are_ascending(kept)
    and (every position in kept { position < summaries.size })
    and every at, summary in summaries { names.has(summary.problem) == kept.has(at) }
}

proof fn keeping_leaves_a_part(
  narrowed: Profile,
  whole: Profile,
  first: Profile,
  kept: [Size],
  names: [Str],
) {
  require keeps(narrowed, whole, kept), whole.has_the_rows_of(first)
  require are_positions_of(kept, names, first.summaries)

  claim narrowed.is_part_of(whole, names)

  kept_summaries_are_the_named(narrowed.summaries, whole.summaries, kept, names)
  kept_rows_are_the_named(whole, whole.summaries.size, kept, names)
}

proof fn kept_summaries_are_the_named(
  some_of: [Summary],
  all: [Summary],
  kept: [Size],
  names: [Str],
) {
  require are_positions_of(kept, names, all), some_of.size == kept.size
  require every at, position in kept { identical(some_of[at], all[position]) }

  claim identical(some_of, all.filter(summary => names.has(summary.problem)))

  if all.size > 0 {
    spec before = if kept.last() == all.size - 1 { kept.size - 1 } else { kept.size }
    kept_summaries_are_the_named(some_of[..before], all[..all.size - 1], kept[..before], names)
  }
}

// This is about the first `count` rows.
proof fn kept_rows_are_the_named(whole: Profile, count: Int, kept: [Size], names: [Str]) {
  spec all = whole.trials
  spec width = width_of(all, whole.summaries)

  require width > 0, count >= 0, count * width <= all.size
  require are_ascending(kept), every position in kept { position < count }
  require every at in 0..count * width {
    names.has(all[at].problem) == kept.any(position => position == at / width)
  }

  decreases count

  claim identical(
    rows_at(whole, kept),
    all[..count * width].filter(trials => names.has(trials.problem)),
  )

  if count > 0 {
    spec last = count - 1
    spec row = whole.row_at(last)
    spec before = if kept.last() == last { kept.size - 1 } else { kept.size }
    kept_rows_are_the_named(whole, last, kept[..before], names)
    if before < kept.size {
      filter_all(row, trials => names.has(trials.problem))
    } else {
      filter_none(row, trials => names.has(trials.problem))
    }
  }
}

proof fn a_part_has_the_named_problems(narrowed: Profile, whole: Profile, names: [Str], name: Str) {
  require narrowed.is_part_of(whole, names)
  require every each in names { whole.summaries.any(summary => summary.problem == each) }

  claim names.has(name) == narrowed.summaries.any(summary => summary.problem == name)
}

proof fn keeping_keeps_the_rows_alike(
  narrowed: Profile,
  whole: Profile,
  narrowed_first: Profile,
  first: Profile,
  kept: [Size],
) {
  require keeps(narrowed, whole, kept), keeps(narrowed_first, first, kept)
  require whole.has_the_rows_of(first)

  claim narrowed.has_the_rows_of(narrowed_first)
}

proof fn kept_rows_are_whole(whole: Profile, kept: [Size]) {
  require every position in kept { position < whole.summaries.size }

  spec width = width_of(whole.trials, whole.summaries)
  spec rows = rows_at(whole, kept)

  claim rows.size == kept.size * width
  claim every at, trials in rows {
    kept.get(at / width) is some(position) and whole.summaries[position].problem == trials.problem
  }

  if kept.last() is some(last) {
    spec before = kept.size - 1
    spec row = whole.row_at(last)
    kept_rows_are_whole(whole, kept[..before])
    prove every trials in row { trials.problem == whole.summaries[last].problem }
  }
}
