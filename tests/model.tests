// A slow, plain version of the package, written from its description. It calls none of its code.

import big { Integer }
import profiles {
  Division, Effort, Gap, Goal, Lead, Pair, Point, Problem, Run, Summary, Tally, Targets, Turn,
}

pub data Study {
  problems: List<Problem>,
  solvers: List<Text>,
  runs: List<Run>,
  own_gaps: List<Gap>?,  // This is none if the study leaves them to the package.
}

pub fn Study.gaps(self) -> List<Gap> { @own_gaps else [0.5, 0.1, 0.01, 0.001, 0.0001] }

// One target, whose value is none if its problem has no valid solution.
pub data Target { problem: Problem, gap: Gap, value: F64? }

// Shares are counted in this many parts of a target, which every drawn number of runs divides
// evenly.
const parts = 180

fn is_better(goal: Goal, a: F64, b: F64) -> Bool {
  if goal == :minimize { a < b } else { a > b }
}

fn valid_points(run: Run) -> List<Point> {
  run.history.filter(
    point => point.is_valid and point.value.is_finite() and point.effort <= run.spent
  )
}

fn best_first(goal: Goal, values: [F64]) -> List<F64> {
  if goal == :minimize { values.sorted() } else { values.sorted().reversed() }
}

// The best value that a run had by this budget.
fn incumbent(run: Run, goal: Goal, budget: Int) -> F64? {
  values = valid_points(run).filter(point => point.effort <= budget).map(point => point.value)
  ranked = best_first(goal, values)
  try ranked.first()
}

pub fn Study.targets_of(self, problem: Problem) -> Targets? {
  runs = @runs.filter(run => run.problem == problem.name and not valid_points(run).is_empty())
  if runs.is_empty() { return none }

  starts = runs.filter_map(run => {
    efforts = valid_points(run).map(point => point.effort)
    incumbent(run, problem.goal, try efforts.min())
  })

  ends = runs.filter_map(run => incumbent(run, problem.goal, run.spent))
  found = best_first(problem.goal, ends)[0]
  var ranked = best_first(problem.goal, starts)
  if ranked[ranked.size / 2] == found and ranked.any(start => start != found) {
    ranked.retain(start => start != found)
  }

  baseline = problem.baseline else ranked[ranked.size / 2]
  best = best_first(problem.goal, ends + [baseline, problem.best_known else baseline])[0]
  Targets { best, baseline, values: @gaps().map(gap => by_hand(best, baseline, gap)) }
}

// Writes the three numbers out to the same number of places, does the sum in whole numbers, and
// reads the answer back as a float.
pub fn by_hand(best: F64, baseline: F64, gap: Gap) -> F64 {
  places = max(places_in(best), max(places_in(baseline), places_in(gap)))
  (start, end) = (digits_of(best, places), digits_of(baseline, places))
  digits = start.mul(digits_of(1.0, places)).add(digits_of(gap, places).mul(end.sub(start)))
  "{digits}e-{2 * places}".to_float() else panic("a target is finite")
}

fn places_in(value: F64) -> Size { value.without_exponent().cut('.').1?.size else 0 }

fn digits_of(value: F64, places: Size) -> Integer {
  digits = value.without_exponent().replace(".", "") + "0".repeat(places - places_in(value))
  Integer.parse_decimal(digits) else panic("an end is finite")
}

pub fn Study.targets(self) -> List<Target> {
  var targets = List<Target>()
  for problem in @problems {
    derived = @targets_of(problem)
    for at, gap in @gaps() {
      targets.push(Target { problem, gap, value: derived.map(found => found.values[at]) })
    }
  }

  targets
}

pub fn Study.summary(self, solver: Str, problem: Str) -> Summary {
  var summary = Summary {
    problem,
    runs: 0,
    cut_off: 0,
    failed: 0,
    invalid_points: 0,
    late_points: 0,
  }

  for run in @runs {
    if run.solver != solver or run.problem != problem { continue }
    summary.runs += 1
    if run.ending == :cut_off { summary.cut_off += 1 }
    if run.ending == :failed { summary.failed += 1 }
    for point in run.history {
      if not (point.is_valid and point.value.is_finite()) { summary.invalid_points += 1 }
      if not (point.effort <= run.spent) { summary.late_points += 1 }
    }
  }

  summary
}

pub fn Study.runs_at(self, solver: Str, target: Target) -> List<Run> {
  @runs.filter(run => run.solver == solver and run.problem == target.problem.name)
}

pub fn has_reached(run: Run, target: Target, budget: Int) -> Bool {
  wanted = target.value else return false
  had = incumbent(run, target.problem.goal, budget) else return false
  not is_better(target.problem.goal, wanted, had)
}

pub fn is_undecided(run: Run, target: Target, budget: Int) -> Bool {
  run.ending == :cut_off and run.spent < budget and not has_reached(run, target, budget)
}

// The first budget that passes a test. No run may have gone on past the horizon.
fn least_budget(horizon: Size, passes: fn(Int) -> Bool) -> Int? {
  List.filled_by(horizon + 1, budget => budget).find_where(budget => passes(budget))
}

pub fn median_effort(runs: [Run], target: Target, horizon: Size) -> Int? {
  least_budget(
    horizon,
    budget => 2 * runs.count(run => has_reached(run, target, budget)) >= runs.size,
  )
}

pub fn expected_effort(runs: [Run], target: Target, horizon: Size) -> F64? {
  successes = runs.count(run => has_reached(run, target, horizon))
  spent = runs.sum(
    run => least_budget(horizon, budget => has_reached(run, target, budget)) else run.spent
  )
  if successes > 0 { F64(spent) / F64(successes) } else { none }
}

// The part of a solver's runs at a target that pass a test.
fn Study.numerator(self, solver: Str, target: Target, passes: fn(Run) -> Bool) -> Int {
  runs = @runs_at(solver, target)
  runs.count(run => passes(run)) * parts / runs.size
}

fn Study.share_of(self, numerator: Int) -> F64 {
  F64(numerator) / F64(parts * @problems.size * @gaps().size)
}

pub fn Study.tally(self, targets: [Target], solver: Str, budget: Effort) -> Tally {
  var attempts = 0, reached = 0, undecided = 0, numerator = 0, open_numerator = 0
  for target in targets {
    runs = @runs_at(solver, target)
    attempts += runs.size
    reached += runs.count(run => has_reached(run, target, budget))
    undecided += runs.count(run => is_undecided(run, target, budget))
    numerator += @numerator(solver, target, run => has_reached(run, target, budget))
    open_numerator += @numerator(solver, target, run => is_undecided(run, target, budget))
  }

  share = @share_of(numerator)
  Tally {
    budget,
    attempts,
    reached,
    undecided,
    share,
    best_case_share: @share_of(numerator + open_numerator),
  }
}

fn Study.leaders_with(self, shares: [F64]) -> List<Text> {
  var leaders = List<Text>()
  for at, share in shares {
    if share > 0.0 and shares.all(other => other <= share) { leaders.push(@solvers[at]) }
  }

  leaders
}

pub fn Study.leaders_at(self, targets: [Target], budget: Effort) -> List<Text> {
  @leaders_with(@solvers.map(solver => @tally(targets, solver, budget).share))
}

// Whether there'd be other leaders if some of the solvers' undecided attempts all succeeded.
fn Study.is_in_doubt(self, targets: [Target], budget: Effort) -> Bool {
  leaders = @leaders_at(targets, budget)
  tallies = @solvers.map(solver => @tally(targets, solver, budget))

  // Each bit of `lucky` says whether one solver's do.
  for lucky in 0..1 << tallies.size {
    shares = List.filled_by(tallies.size, at => {
      if ((lucky >> at) & 1) == 1 { tallies[at].best_case_share } else { tallies[at].share }
    })

    if @leaders_with(shares) != leaders { return true }
  }

  false
}

// No run may have gone on past the horizon, so the budget after it stands for all larger ones.
pub fn Study.leads(self, targets: [Target], horizon: Size) -> List<Lead> {
  var leads = List<Lead>()
  for budget in 0..=horizon + 1 {
    leaders = @leaders_at(targets, budget)
    if leads.last()?.leaders != leaders {
      leads.push(Lead { start: budget, leaders, in_doubt_from: none })
    }

    edit lead = leads[leads.size - 1]
    if @is_in_doubt(targets, budget) { lead.in_doubt_from = lead.in_doubt_from else budget }
  }

  leads
}

pub fn Study.pair(self, targets: [Target], first: Str, second: Str, budget: Int) -> Pair {
  numerators = targets.map(
    target => (
      @numerator(first, target, run => has_reached(run, target, budget)),
      @numerator(second, target, run => has_reached(run, target, budget)),
    )
  )

  together = numerators.sum(both => max(both.0, both.1))
  alone = max(numerators.sum(both => both.0), numerators.sum(both => both.1))
  Pair {
    first,
    second,
    share: @share_of(together),
    gain: @share_of(together - alone),
    sure_gain: @least_gain(targets, first, second, budget),
  }
}

// Every numerator that a solver could have on a target, as its undecided runs succeed or miss.
fn Study.possible_numerators(self, solver: Str, target: Target, budget: Int) -> List<Int> {
  runs = @runs_at(solver, target)
  reached = runs.count(run => has_reached(run, target, budget))
  undecided = runs.count(run => is_undecided(run, target, budget))
  List.filled_by(undecided + 1, lucky => (reached + lucky) * parts / runs.size)
}

// Tries every way that the two solvers' undecided attempts could have ended.
fn Study.least_gain(self, targets: [Target], first: Str, second: Str, budget: Int) -> F64 {
  // For each way so far, how far the pair is above its first solver, and above its second.
  var ways = Set.of([(0, 0)])
  for target in targets {
    var next = Set<(Int, Int)>()
    for ours in @possible_numerators(first, target, budget) {
      for theirs in @possible_numerators(second, target, budget) {
        better = max(ours, theirs)
        for way in ways { next.add((way.0 + better - ours, way.1 + better - theirs)) }
      }
    }

    ways = next
  }

  @share_of(ways.map(way => min(way.0, way.1)).min() else panic("there's always a way"))
}

// `joint_share` multiplies floats, so it can be this far from the package's exact share.
pub const rounding = 1e-12

// The expected share when each solver that has an effort runs once, for that long.
pub fn Study.joint_share(self, targets: [Target], efforts: Map<Text, Int>) -> F64 {
  chances = targets.map(target => {
    var missed = 1.0
    for solver, effort in efforts {
      missed *= 1.0
        - F64(@numerator(solver, target, run => has_reached(run, target, effort))) / F64(parts)
    }

    1.0 - missed
  })

  chances.sum() / F64(targets.size)
}

// The best gain in share for each unit of effort, from taking one solver further.
pub fn Study.best_rate(
  self,
  targets: [Target],
  efforts: Map<Text, Int>,
  solver: Str,
  most: Int,
) -> F64 {
  before = @joint_share(targets, efforts)
  var best = 0.0
  for extra in 0..=most {
    var more = copy efforts
    more.get_or_insert(solver, 0) += extra
    gain = @joint_share(targets, more) - before
    if gain > rounding { best = max(best, gain / F64(extra)) }
  }

  best
}

// A division in whole numbers, so that its ties are exact.
type Divider {
  solvers: List<Text>,
  numerators: List<List<List<Int>>>,  // By solver, then budget, then target.
  efforts: List<Int?>,
  minimum_turn: Effort,
  division: Division,
}

// Nothing more is reached past this effort.
fn Divider.horizon(self) -> Int { @numerators[0].size - 1 }

// The joint numerator with one solver taken this much further.
fn Divider.numerator_with(self, solver: Int, extra: Int?) -> Int {
  var efforts = copy @efforts
  if extra is some(more) { efforts[solver] = (efforts[solver] else 0) + more }

  var numerator = 0
  for target in 0..@numerators[0][0].size {
    var missed = 1
    for at, effort in efforts {
      missed *= parts
        - (effort.map(given => @numerators[at][min(given, @horizon())][target]) else 0)
    }

    numerator += parts.pow(efforts.size) - missed
  }

  numerator
}

fn Divider.numerator(self) -> Int { @numerator_with(0, none) }

// The full lengths of the steps that fit, from shortest to longest.
fn Divider.steps_for(self, solver: Int) -> List<Effort> {
  starts_a_turn = @division.turns.last()?.solver != @solvers[solver]
  var steps = List<Effort>()
  for extra in 0..=@horizon() - (@efforts[solver] else 0) {
    steps.push_unique(if starts_a_turn and extra < @minimum_turn { @minimum_turn } else { extra })
  }

  steps.filter(step => step <= @division.unspent)
}

fn Divider.after(take self, solver: Int, effort: Effort) -> Divider {
  @efforts[solver] = (@efforts[solver] else 0) + effort
  @division.unspent -= effort
  edit turns = @division.turns
  if turns.last()?.solver != @solvers[solver] {
    turns.push(Turn { solver: @solvers[solver], effort: 0 })
  }

  turns[turns.size - 1].effort += effort
  self
}

// The next step has the best rate, then the largest gain, then the first name.
fn Divider.after_fastest_step(self) -> Divider? {
  before = @numerator()
  var chosen = 0, effort = 1, gain = 0
  for solver in 0..@solvers.size {
    for extra in @steps_for(solver) {
      its_gain = @numerator_with(solver, extra) - before
      if (its_gain * effort, its_gain) > (gain * extra, gain) {
        chosen = solver
        effort = extra
        gain = its_gain
      }
    }
  }

  if gain == 0 { none } else { @after(chosen, effort) }
}

// The next step has the largest gain, then the first name, then the least effort.
fn Divider.after_largest_step(self) -> Divider {
  var chosen = 0, effort = 0, numerator = @numerator()
  for solver in 0..@solvers.size {
    for extra in @steps_for(solver) {
      its_numerator = @numerator_with(solver, extra)
      if its_numerator > numerator {
        chosen = solver
        effort = extra
        numerator = its_numerator
      }
    }
  }

  @after(chosen, effort)
}

// No run may have gone on past the horizon.
pub fn Study.divide(
  self,
  targets: [Target],
  budget: Effort,
  horizon: Int,
  minimum_turn: Effort = 0,
  takes_shortcuts: Bool = true,
) -> Division {
  numerators = @solvers.map(solver => List.filled_by(horizon + 1, effort => {
    targets.map(target => @numerator(solver, target, run => has_reached(run, target, effort)))
  }))

  var divider = Divider {
    solvers: @solvers,
    numerators,
    efforts: @solvers.map(_ => none),
    minimum_turn,
    division: Division { turns: [], unspent: budget, share: 0.0 },
  }

  alone = List.filled_by(@solvers.size, solver => divider.after(solver, budget))
  var shortcuts = List<Divider>()
  while divider.after_fastest_step() is some(next) {
    shortcuts.push(divider.after_largest_step())
    divider = next
  }

  for shortcut in shortcuts {
    if takes_shortcuts and shortcut.numerator() > divider.numerator() { divider = shortcut }
  }

  // Even where no step fits, it mustn't do worse than giving the whole budget to one solver.
  for whole in alone {
    if budget < minimum_turn and whole.numerator() > divider.numerator() { divider = whole }
  }

  share = F64(divider.numerator()) / F64(parts.pow(@solvers.size) * targets.size)
  Division { ..divider.division, share }
}
