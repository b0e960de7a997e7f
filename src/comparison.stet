// Every solver's results, against the same targets.

part complements, division, leads

import ./greedy { Plan, Turn }
import ./profile { Profile, Tally }
import ./refusals { Refusal, check_input, have_own_names }
import ./runs { Effort, Run, counts }
import ./scores { Scale, Score }
import ./targets { Gap, Problem, Targets, are_sound, derive }

pub type Comparison {
  // By the problem's name. A problem has none if nobody found a valid solution to it.
  pub readonly targets: Map<Text, Targets>,

  // In the order of the solvers' names.
  pub readonly profiles: List<Profile>,
} where profiles.size > 0

pub fn compare(problems: [Problem], runs: [Run], gaps: [Gap]) -> Comparison fails Refusal {
  claim if succeeds { are_derived(result.targets, problems, runs) }
  claim if succeeds {
    every run in runs { problems.any(problem => problem.name == run.problem) }
  }

  claim if succeeds {
    every run in runs { result.profiles.any(profile => profile.solver == run.solver) }
  }

  claim if succeeds {
    every profile in result.profiles {
      profile.tells_of(
        runs.filter(run => run.solver == profile.solver),
        problems,
        result.targets,
        gaps,
      )
    }
  }

  check_input(problems, runs, gaps)
  targets = derive_all(problems, runs, gaps)

  var profiles = List<Profile>()
  for solver, its_runs in runs.group_by(run => run.solver) {
    profiles.push(Profile(solver, its_runs, problems, targets, gaps))
  }

  profiles.sort_by(profile => profile.solver[..])
  Comparison { targets, profiles }
}

fn derive_all(problems: [Problem], runs: [Run], gaps: [Gap]) -> Map<Text, Targets> {
  proved require have_own_names(problems)

  claim are_derived(result, problems, runs)

  by_problem = runs.group_by(run => run.problem)
  var targets = Map<Text, Targets>()
  for problem in problems {
    its_runs = by_problem.get(problem.name) else continue
    if derive(problem, its_runs, gaps) is some(derived) { targets[problem.name] = derived }
  }

  targets
}

// Returns none if no run was by this solver.
pub fn Comparison.profile(self, solver: Str) -> read Profile? {
  from self

  @profiles.first_where(profile => profile.solver == solver)
}

// Narrows the comparison to some of its problems, with the same targets. Returns none if there are
// no names, or if one of them isn't a problem here.
pub fn Comparison.only(self, problems: [Str]) -> Comparison? {
  names = Set.of(problems)
  known = Set.of(@profiles[0].trials.map(trials => trials.problem[..]))
  if names.is_empty() or not known.has_all(names) { return none }

  var targets = copy @targets
  targets.retain((name, _) => names.has(name))
  Comparison { targets, profiles: @profiles.map(profile => profile.only(names)) }
}

// Every profile lists the same targets, in the same order.
fn Comparison.target_count(self) -> Size { @profiles[0].trials.size }

// A problem has sound targets, from its own runs alone, unless none of those has a valid solution.
spec fn are_derived(targets: Map<Text, Targets>, problems: [Problem], runs: [Run]) -> Bool {
  every problem in problems {
    is_derived(targets.get(problem.name), problem, runs.filter(run => run.problem == problem.name))
  }
}

spec fn is_derived(targets: Targets?, problem: Problem, runs: [Run]) -> Bool {
  is_solved = runs.any(run => run.history.any(point => counts(run, point)))
  if targets is some(derived) {
    is_solved and are_sound(derived, problem, runs)
  } else {
    not is_solved
  }
}
