// What a margin needs to know about a solver's runs. Runs are the independent samples, since the
// attempts of one run tend to succeed together.

part of profile

// A solver's runs on one problem, at some budget. A run's count is how many targets it has reached.
internal data Sample {
  runs: Int,
  worth: Score,  // What one success is worth.
  counts: List<Int>,
  reached: Int,  // The sum of the runs' counts.
  squares: Int,  // The sum of those counts' squares.
  undecided: Int,
} where runs > 0

internal fn Sample.score(self) -> Score { @worth.mul_int(@reached) }

internal fn Sample.best_case(self) -> Score { @worth.mul_int(@reached + @undecided) }

// Where a solver stands at some budget, exactly.
internal data Standing {
  score: Score,
  best_case: Score,
  samples: List<Sample>,  // One for each problem.
}

internal fn Profile.standing_at(self, budget: Effort, scale: Scale) -> Standing {
  claim if scale.target.value() > 0 { result.tells_of(self, scale.target.value(), budget) }

  Standing {
    score: scores.total(@scores_at(budget, scale)),
    best_case: scores.total(@best_case_scores_at(budget, scale)),
    samples: List.filled_by(@summaries.size, problem => sample_of(@row(problem), budget, scale)),
  }
}

fn sample_of(row: [Trials], budget: Effort, scale: Scale) -> Sample {
  claim if scale.target.value() > 0 { result.tells_of(row, scale.target.value(), budget) }

  counts = List.filled_by(row[0].outcomes.size, run => {
    row.count(trials => trials.outcomes[run] is :reached(effort) and effort <= budget)
  })

  prove counts == counts_of(row, budget)
  Sample {
    runs: counts.size,
    worth: scale.worth(row[0]),
    reached: counts.sum(),
    squares: counts.sum(count => count * count),
    undecided: row.sum(trials => trials.undecided_at(budget)),
    counts,
  }
}

// The change is to one of the runs on this problem.
internal fn Standing.apply(edit self, problem: Size, change: Change) {
  edit sample = @samples[problem]
  @best_case = @best_case.add(sample.worth)
  if change.is_success {
    @score = @score.add(sample.worth)
    edit count = sample.counts[change.run]
    sample.reached += 1
    sample.squares += 2 * count + 1
    count += 1
  } else {
    sample.undecided += 1
  }
}

// The claims are written in terms of these definitions.

// How many of a problem's targets each run has reached.
pub spec fn counts_of(row: [Trials], budget: Int) -> [Int] {
  first = row.first() else return []
  range_list(0, first.outcomes.size).map(run => {
    row.count(
      trials => trials.outcomes.get(run) is some(outcome) and is_success_by(outcome, budget)
    )
  })
}

internal spec fn Sample.tells_of(self, row: [Trials], unit: Int, budget: Int) -> Bool {
  counts = counts_of(row, budget)
  @runs == counts.size
    and @worth.value() == unit / @runs
    and @reached == counts.sum()
    and @squares == counts.sum(count => count * count)
}

internal spec fn Standing.tells_of(self, profile: Profile, unit: Int, budget: Int) -> Bool {
  @score.value() == score_of(profile.trials, unit, budget, :recorded)
    and @best_case.value() == score_of(profile.trials, unit, budget, :best_case)
    and @samples.size == profile.summaries.size
    and every problem, sample in @samples { sample.tells_of(profile.row_at(problem), unit, budget) }
}
