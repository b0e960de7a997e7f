// Tries contests and contenders on drawn studies.

import profiles { Contest }
import ./helpers { compared }
import ./margin_model { contenders_of, contests_of }
import ./studies { horizon, racing_study_from, strictness_from, study_from }

test "contests and contenders match the model at every budget" (seed: u64) {
  strictness = strictness_from(seed)
  for study in [study_from(seed), racing_study_from(seed)] {
    targets = study.targets()
    comparison = compared(study)
    for budget in 0..=horizon + 1 {
      contests = comparison.contests(budget, strictness)
      expected = contests_of(study, targets, budget, strictness)
      expect contests.size == expected.size
      for at, contest in expected {
        expect (contests[at].margin - contest.margin).abs() <= 1e-9 * contest.margin
        expect contests[at] == Contest { ..contest, margin: contests[at].margin }
      }

      expect comparison.contenders(budget, strictness) == contenders_of(study, expected)
    }
  }
}
