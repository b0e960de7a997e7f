// Compares three solvers on a delivery route, which should be short, and on a cargo, which should
// be valuable. Effort is in seconds, and runs were stopped after 600.

import profiles { Comparison, Effort, Ending, Point, Problem, Run, Strictness }
import unicode

const problems: List<Problem> = [
  Problem { name: "route", goal: :minimize },
  Problem { name: "cargo", goal: :maximize },
]

const budgets: List<Effort> = [1, 10, 100, 600, 1000]

fn run(solver: Str, problem: Str, ending: Ending, spent: Effort, found: [(Effort, F64)]) -> Run {
  history = found.map(((effort, value)) => Point { effort, value })
  Run { solver, problem, history, ending, spent }
}

fn recorded_runs() -> List<Run> {
  // This run's best-looking cargo was overweight, so it mustn't become a target.
  var overweight = run("anneal", "cargo", :finished, 300, [(1, 400.0), (60, 460.0)])
  overweight.history.push(Point { effort: 70, value: 900.0, is_valid: false })

  [
    run("greedy", "route", :finished, 5, [(1, 1200.0), (3, 1090.0)]),
    run("greedy", "cargo", :finished, 5, [(1, 400.0), (2, 492.0)]),
    run("anneal", "route", :finished, 300, [(1, 1200.0), (20, 1015.0), (90, 1000.0)]),
    run("anneal", "route", :finished, 300, [(1, 1200.0), (40, 1010.0), (120, 1001.0)]),
    run("anneal", "cargo", :failed, 30, [(1, 400.0)]),
    overweight,
    run("exact", "route", :cut_off, 600, [(50, 1200.0), (450, 1018.0)]),
    run("exact", "cargo", :finished, 260, [(50, 400.0), (200, 500.0)]),
  ]
}

fn percent(share: F64) -> Text { "{(100.0 * share).to_fixed(0)}%" }

fn print_targets(comparison: Comparison) {
  Console.print("Targets")
  for problem, targets in comparison.targets { Console.print("{problem}: {targets.values}") }
}

fn print_shares(comparison: Comparison) {
  Console.print("\nTargets reached (a range means that cutoffs leave it open)")
  var rows: List<List<Text>> = [["budget"] + budgets.map(budget => "{budget} s")]
  for profile in comparison.profiles {
    rows.push([profile.solver] + budgets.map(budget => describe(profile.tally(budget))))
  }

  Console.print(unicode.format_table(rows, []).trim_end())
}

fn describe(tally: profiles.Tally) -> Text {
  share = percent(tally.share)
  if tally.undecided == 0 { share } else { "{share} to {percent(tally.best_case_share)}" }
}

fn print_leads(comparison: Comparison) {
  Console.print("\nLeaders")
  for lead in comparison.leads() {
    names = if lead.leaders.is_empty() { "nobody" } else { lead.leaders.join(" and ") }
    doubt = lead.in_doubt_from.map(budget => ", in doubt from {budget} s") else ""
    Console.print("from {lead.start} s: {names}{doubt}")
  }
}

fn print_clear_leads(comparison: Comparison, strictness: Strictness) {
  Console.print("\nClear leads at a strictness of {strictness}")
  leads = comparison.clear_leads(strictness)
  if leads.is_empty() { Console.print("none, so any lead may be luck") }
  for lead in leads {
    until = lead.last_clear.map(budget => "to {budget} s") else "on"
    Console.print("from {lead.start} s: {lead.solver}, clear from {lead.first_clear} s {until}")
  }
}

fn print_contests(comparison: Comparison, budget: Effort, strictness: Strictness) {
  Console.print("\nContests at {budget} s, at a strictness of {strictness}")
  for contest in comparison.contests(budget, strictness) {
    Console.print(
      "{contest.first} less {contest.second}: {percent(contest.difference)}, "
        + "with a margin of {percent(contest.margin)}, "
        + "so {contest.clearly_ahead else "neither"} is clearly ahead"
    )

    for problem in contest.first_ahead_on { Console.print("  {contest.first} is on {problem}") }
    for problem in contest.second_ahead_on { Console.print("  {contest.second} is on {problem}") }
  }

  Console.print("contenders: {comparison.contenders(budget, strictness).join(", ")}")
}

fn print_pairs(comparison: Comparison, budget: Effort) {
  Console.print("\nPairs at {budget} s")
  for pair in comparison.complements(budget) {
    Console.print(
      "{pair.first} and {pair.second}: {percent(pair.share)}, a gain of {percent(pair.gain)}"
    )
  }
}

fn print_division(comparison: Comparison, budget: Effort, minimum_turn: Effort = 0) {
  division = comparison.divide(budget, minimum_turn)
  limit = if minimum_turn > 0 { " into turns of at least {minimum_turn} s" } else { "" }
  Console.print(
    "\nDividing {budget} s{limit} reaches {percent(division.share)}, "
      + "and leaves {division.unspent} s"
  )
  for turn in division.turns { Console.print("run {turn.solver} for {turn.effort} s") }
}

fn main() {
  comparison = profiles.compare(problems, recorded_runs(), gaps: [0.5, 0.1, 0.01])
  print_targets(comparison)
  print_shares(comparison)
  print_leads(comparison)

  // So few runs can't pass the usual strictness of 3. One of 1 lets much more luck through.
  print_clear_leads(comparison, 3.0)
  print_clear_leads(comparison, 1.0)
  print_contests(comparison, 10, 1.0)

  print_pairs(comparison, 600)
  print_division(comparison, 400)
  print_division(comparison, 400, minimum_turn: 30)
}
