// Every solver's results, against the same targets.

part complements, division, leads

import ./greedy { Plan, Turn }
import ./profile { Profile, Tally }
import ./refusals { Refusal, check_input }
import ./runs { Effort, Run }
import ./scores { Scale, Score }
import ./targets { Gap, Problem, Targets, derive }

pub type Comparison {
  // By the problem's name. A problem has none if nobody found a valid solution to it.
  pub readonly targets: Map<Text, Targets>,

  // In the order of the solvers' names.
  pub readonly profiles: List<Profile>,
}

pub fn compare(problems: [Problem], runs: [Run], gaps: [Gap]) -> Comparison fails Refusal {
  check_input(problems, runs, gaps)
  targets = derive_all(problems, runs, gaps)

  var profiles = List<Profile>()
  for solver, its_runs in runs.group_by(run => run.solver) {
    profiles.push(Profile(solver, its_runs, problems, targets, gaps))
  }

  profiles.sort_by(profile => profile.solver[..])
  Comparison { targets, profiles }
}

fn derive_all(problems: [Problem], runs: [Run], gaps: [Gap]) -> Map<Text, Targets> {
  by_problem = runs.group_by(run => run.problem)
  var targets = Map<Text, Targets>()
  for problem in problems {
    its_runs = by_problem.get(problem.name) else continue
    if derive(problem, its_runs, gaps) is some(derived) { targets[problem.name] = derived }
  }

  targets
}

// Returns none if no run was by this solver.
pub fn Comparison.profile(self, solver: Str) -> read Profile? {
  from self

  @profiles.first_where(profile => profile.solver == solver)
}

// Every profile lists the same targets, in the same order.
fn Comparison.target_count(self) -> Size { @profiles[0].trials.size }
