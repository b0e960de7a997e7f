// What a margin needs to know about a solver's runs. Runs are the independent samples, since the
// attempts of one run tend to succeed together.

part of profile

// A solver's runs on one problem, at some budget. A run's score is the part of the problem's
// targets that it has reached. It's kept as a number of targets, so that it's whole.
internal data Sample {
  runs: Int,
  worth: Numerator,   // What one success is worth.
  scores: List<Int>,  // One for each run.
  reached: Int,       // The sum of the scores.
  squares: Int,       // The sum of their squares.
  undecided: Int,
} where runs > 0

internal fn Sample.recorded(self) -> Numerator { @worth.mul_int(@reached) }

internal fn Sample.best_case(self) -> Numerator { @worth.mul_int(@reached + @undecided) }

// Where a solver stands at some budget, exactly.
internal data Standing {
  recorded: Numerator,    // Of its share.
  best_case: Numerator,   // Of its best-case share.
  samples: List<Sample>,  // One for each problem.
}

internal fn Profile.standing_at(self, budget: Effort, scale: Scale) -> Standing {
  claim if scale.target.value() > 0 { result.tells_of(self, scale.target.value(), budget) }

  Standing {
    recorded: numerators.total(@numerators_at(budget, scale)),
    best_case: numerators.total(@best_case_numerators_at(budget, scale)),
    samples: List.filled_by(@summaries.size, problem => sample_of(@row(problem), budget, scale)),
  }
}

fn sample_of(row: [Trials], budget: Effort, scale: Scale) -> Sample {
  claim if scale.target.value() > 0 { result.tells_of(row, scale.target.value(), budget) }

  scores = List.filled_by(row[0].outcomes.size, run => {
    row.count(trials => trials.outcomes[run] is :reached(effort) and effort <= budget)
  })

  prove scores == scores_of(row, budget)
  Sample {
    runs: scores.size,
    worth: scale.worth(row[0]),
    reached: scores.sum(),
    squares: scores.sum(score => score * score),
    undecided: row.sum(trials => trials.undecided_at(budget)),
    scores,
  }
}

// The change is to one of the runs on this problem.
internal fn Standing.apply(edit self, problem: Size, change: Change) {
  edit sample = @samples[problem]
  @best_case = @best_case.add(sample.worth)
  if change.is_success {
    @recorded = @recorded.add(sample.worth)
    edit score = sample.scores[change.run]
    sample.reached += 1
    sample.squares += 2 * score + 1
    score += 1
  } else {
    sample.undecided += 1
  }
}

// The claims are written in terms of these definitions.

// Each run's score, as the number of the problem's targets that it has reached.
pub spec fn scores_of(row: [Trials], budget: Int) -> [Int] {
  first = row.first() else return []
  range_list(0, first.outcomes.size).map(run => {
    row.count(
      trials => trials.outcomes.get(run) is some(outcome) and is_success_by(outcome, budget)
    )
  })
}

internal spec fn Sample.tells_of(self, row: [Trials], unit: Int, budget: Int) -> Bool {
  scores = scores_of(row, budget)
  @runs == scores.size
    and @worth.value() == unit / @runs
    and @scores == scores
    and @reached == scores.sum()
    and @squares == scores.sum(score => score * score)
}

internal spec fn Standing.tells_of(self, profile: Profile, unit: Int, budget: Int) -> Bool {
  @recorded.value() == numerator_of(profile.trials, unit, budget, :recorded)
    and @best_case.value() == numerator_of(profile.trials, unit, budget, :best_case)
    and @samples.size == profile.summaries.size
    and every problem, sample in @samples { sample.tells_of(profile.row_at(problem), unit, budget) }
}
