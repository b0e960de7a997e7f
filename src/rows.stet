// A profile's trials have a row for each problem, with a column for each gap.

part of profile

internal fn Profile.gap_count(self) -> Size {
  claim result == width_of(@trials, @summaries)

  @trials.size / @summaries.size
}

// The trials of the problem at this position.
internal fn Profile.row(self, problem: Size) -> [Trials] {
  from self
  require problem < @summaries.size

  claim identical(result, @row_at(problem))

  gaps = @gap_count()
  @trials[problem * gaps..(problem + 1) * gaps]
}

// The position of the problem whose row has these trials.
internal fn Profile.problem_of(self, trials_at: Size) -> Size { trials_at / @gap_count() }

// The claims are written in terms of these definitions.

// No problem has two summaries, and each summary's problem fills one row of the trials.
internal spec fn are_in_rows(all: [Trials], summaries: [Summary]) -> Bool {
  opaque

  width = width_of(all, summaries)
  summaries.all_distinct(summary => summary.problem)
    and width > 0
    and all.size == summaries.size * width
    and every at, trials in all { summaries.get(at / width)?.problem == trials.problem }
}

internal spec fn width_of(all: [Trials], summaries: [Summary]) -> Int {
  if summaries.size == 0 { 0 } else { all.size / summaries.size }
}

internal spec fn Profile.row_at(self, problem: Int) -> [Trials] {
  width = width_of(@trials, @summaries)
  if 0 <= problem * width <= (problem + 1) * width <= @trials.size {
    @trials[problem * width..(problem + 1) * width]
  } else {
    []
  }
}

// Both have rows of the same width, for the same problems in the same order.
internal spec fn Profile.has_the_rows_of(self, other: Profile) -> Bool {
  @trials.size == other.trials.size
    and @summaries.size == other.summaries.size
    and every at, summary in @summaries { summary.problem == other.summaries[at].problem }
}
