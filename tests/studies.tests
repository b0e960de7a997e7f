// Makes small random studies, with few enough efforts and values that ties are common.

import profiles { Effort, Ending, Finite, Gap, Goal, Point, Problem, Run, Strictness }
import random { Rng }
import ./model { Study }

// No run goes on past this effort.
pub const horizon = 12

// In byte order, which isn't their order without regard to case, or as numbers.
const solver_names: List<Text> = ["B", "Z", "a", "a10", "a9", "b", "é"]

pub fn study_from(seed: u64) -> Study {
  var rng = random.new(seed)
  var study = Study { problems: [], solvers: [], runs: [], own_gaps: random_gaps(edit rng) }
  study.solvers = some_of(edit rng, solver_names, 1 + rng.below(3)).sorted()
  for name in some_of(edit rng, ["p", "P", "q", "r"], 1 + rng.below(3)) {
    values = random_values(edit rng)
    study.problems.push(random_problem(edit rng, name, values))
    for solver in study.solvers {
      for _ in 0..1 + rng.below(4) { study.runs.push(random_run(edit rng, solver, name, values)) }
    }
  }

  add_near_misses(edit rng, edit study)
  rng.shuffle(edit study.runs)
  study
}

// A study in which each solver solves a few problems at once, so that a division has to choose
// between large steps and small ones.
pub fn lumpy_study_from(seed: u64) -> Study {
  var rng = random.new(seed)
  problems = List.filled_by(12, at => Problem { name: "p{at}" })
  var study = Study { problems, solvers: solver_names[..5], runs: [], own_gaps: [0.0] }
  for solver in study.solvers {
    effort = rng.below(horizon + 1)
    solved = some_of(edit rng, problems.map(problem => problem.name), 1 + rng.below(1 + effort / 2))
    for problem in problems {
      for _ in 0..1 + rng.below(2) {
        point = Point {
          effort: if rng.below(10) == 0 { rng.below(horizon + 1) } else { effort },
          value: 0.0,
          is_valid: solved.has(problem.name) and rng.below(10) > 0,
        }

        study.runs.push(Run {
          solver,
          problem: problem.name,
          history: [point],
          ending: :finished,
          spent: horizon,
        })
      }
    }
  }

  study
}

// A study in which many plans are equally good, though their gains differ as floats. Each solver is
// either quick and unreliable, or slow. As floats, nine ninths are above 1 and ten tenths below it.
pub fn tied_study_from(seed: u64) -> Study {
  var rng = random.new(seed)
  problems = List.filled_by(6, at => Problem { name: "p{at}" })
  var study = Study { problems, solvers: solver_names[..4], runs: [], own_gaps: [0.0] }
  for solver in study.solvers {
    is_quick = rng.below(2) == 0
    effort = if is_quick { 1 } else { horizon - rng.below(2) }
    solved = some_of(
      edit rng,
      problems.map(problem => problem.name),
      if is_quick { 1 } else { 1 + rng.below(2) },
    )
    for problem in problems {
      is_half = is_quick or rng.below(2) == 0
      repeats = if is_half { [2, 12, 18][rng.below(3)] } else { [1, 9, 10][rng.below(3)] }
      for at in 0..repeats {
        is_valid = solved.has(problem.name) and (not is_half or at % 2 == 0)
        history: List<Point> = [Point { effort, value: 0.0, is_valid }]
        study.runs.push(Run {
          solver,
          problem: problem.name,
          history,
          ending: :finished,
          spent: horizon,
        })
      }
    }
  }

  study
}

// A study in which the solvers take turns to pull ahead, with enough runs for that to be clear.
pub fn racing_study_from(seed: u64) -> Study {
  var rng = random.new(seed)
  problems = List.filled_by(1 + rng.below(3), at => {
    Problem { name: "p{9 - at}", best_known: 0.0, baseline: 10.0 }
  })

  solvers = solver_names[..2 + rng.below(3)]
  var study = Study { problems, solvers, runs: [], own_gaps: [0.5, 0.0, 0.9, 0.2] }
  for solver in solvers {
    // Its runs tend to improve at these efforts, to about these values.
    efforts = List.filled_by(3, _ => rng.below(horizon)).sorted()
    values = List.filled_by(3, _ => rng.below(11)).sorted().reversed()
    for problem in problems {
      for _ in 0..1 + rng.below(8) {
        history = List.filled_by(3, at => {
          Point { effort: efforts[at] + rng.below(2), value: F64(values[at] + rng.below(2)) }
        })

        is_cut_off = rng.below(6) == 0
        study.runs.push(Run {
          solver,
          problem: problem.name,
          history,
          ending: if is_cut_off { :cut_off } else { :finished },
          spent: if is_cut_off { rng.below(horizon + 1) } else { horizon },
        })
      }
    }
  }

  rng.shuffle(edit study.runs)
  study
}

// From 0 to just past the horizon, where every cutoff is behind it. A larger one changes nothing.
pub fn budget_from(seed: u64) -> Effort { Int(seed % (horizon + 2)) }

// Some are past every success, so that no turn can stop short of the horizon.
pub fn minimum_from(seed: u64) -> Effort { 1 + budget_from(seed) }

// Whole and short ones often make a margin that equals a difference.
pub fn strictness_from(seed: u64) -> Strictness {
  var rng = random.new(seed +% 1)
  [1.0, 1.0, 1.2, 1.5, 2.0, 3.0, 1.0 + rng.float(), 1.0 + 9.0 * rng.float()][rng.below(8)]
}

fn some_of(edit rng: Rng, names: [Text], count: Int) -> List<Text> {
  var shuffled = copy names
  rng.shuffle(edit shuffled)
  shuffled[..count]
}

fn random_gaps(edit rng: Rng) -> List<Gap>? {
  match rng.below(3) {
    0 => none
    1 => [0.25, 1.0, 0.0]
    else => List.filled_by(1 + rng.below(3), _ => [0.0, 0.1, 0.3, 1.0, rng.float()][rng.below(5)])
  }
}

// The few values that one problem's solutions have. Targets between them round, unless they're the
// small whole ones.
fn random_values(edit rng: Rng) -> List<Finite> {
  offset = [0.0, 0.1, -273.15, 1e15][rng.below(4)]
  unit = [0.1, 1.0 / 3.0, 1e-9, 7e12][rng.below(4)]
  match rng.below(3) {
    0 => List.filled_by(9, at => F64(at - 4))
    1 => List.filled_by(9, at => offset + unit * F64(at - 4))
    else => List.filled_by(9, _ => offset + unit * (rng.float() - 0.5) * 0.1.powi(rng.below(6)))
  }
}

fn one_of(edit rng: Rng, values: [Finite]) -> Finite { values[rng.below(values.size)] }

fn random_problem(edit rng: Rng, name: Str, values: [Finite]) -> Problem {
  var problem = Problem {
    name,
    goal: Goal.all[rng.below(2)],
    best_known: if rng.below(5) == 0 { one_of(edit rng, values) } else { none },
    baseline: if rng.below(5) == 0 { one_of(edit rng, values) } else { none },
  }

  // Ends that contradict the goal would be refused.
  if problem.best_known is some(known)
      and problem.baseline is some(baseline)
      and known != baseline {
    problem.goal = if known < baseline { :minimize } else { :maximize }
  }

  problem
}

fn random_run(edit rng: Rng, solver: Str, problem: Str, values: [Finite]) -> Run {
  ending = Ending.all[rng.below(3)]
  spent = rng.below(horizon + 1)
  last = if ending == :cut_off { horizon } else { spent }
  history = List.filled_by(rng.below(5), _ => Point {
    effort: rng.below(last + 1),
    value: if rng.below(10) == 0 { odd_value(edit rng) } else { one_of(edit rng, values) },
    is_valid: rng.below(5) > 0,
  })

  Run { solver, problem, history, ending, spent }
}

fn odd_value(edit rng: Rng) -> F64 { [F64.nan(), F64.infinity(), -F64.infinity()][rng.below(3)] }

// Has some runs end exactly on a target, or on the float at either side of it. That seldom moves
// the target, since it's seldom the run's first value or the problem's best.
fn add_near_misses(edit rng: Rng, edit study: Study) {
  for target in study.targets() {
    value = target.value else continue
    edit run = study.runs[rng.below(study.runs.size)]
    if run.problem != target.problem.name or value == 0.0 { continue }
    near = F64.from_bits(value.bits() - 1 + u64(rng.below(3)))
    run.history.push(Point { effort: run.spent, value: near })
  }
}
