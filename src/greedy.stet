// Hands out effort, each time to the solver that is expected to reach the most new targets for it.
//
// Each solver is taken to run once, independently of the others, and to reach a target as often as
// its recorded runs had by the same effort.

import ./profile { Profile }
import ./runs { Effort }

// More effort for one solver, which resumes where its last turn stopped.
pub data Turn { solver: Text, effort: Effort }

internal type Plan {
  pub readonly budget: Effort,
  pub readonly minimum_turn: Effort,
  pub readonly turns: List<Turn>,
  pub readonly unspent: Effort,
  runners: List<Runner>,
  miss_chances: List<F64>,  // For each target, the chance that no solver has reached it yet.
}
  claim @turns.sum(turn => turn.effort) + @unspent == @budget
  claim every turn in @turns { turn.effort >= @minimum_turn }

// How far the plan has taken one solver.
type Runner {
  solver: Text,
  given: Effort,
  successes: List<Success>,
  passed: Size,        // How many of those the plan has already paid for.
  pending: List<Int>,  // For each target, the runs that haven't reached it yet.
}
  claim @successes.sorted((a, b) => a.effort < b.effort) and @passed <= @successes.size

type Success { effort: Effort, target: Size }

// A possible next step, and how many new targets it's expected to reach.
type Offer { solver: Size, effort: Effort, gain: F64 }

// Of the offers that a plan can afford, the one with the best rate and the one with the most gain.
type Offers { fastest: Offer, largest: Offer }

// The first `kept` of the fastest offers and then `last`, with the gain from them all.
type Shortcut { kept: Size, last: Offer, gain: F64 }

internal fn Plan.new(
  profiles: [Profile],
  target_count: Size,
  budget: Effort,
  minimum_turn: Effort,
) -> Plan {
  claim result.budget == budget and result.unspent == budget
  claim result.minimum_turn == minimum_turn and result.turns.is_empty()
  claim result.runners.size == profiles.size
  claim every solver, profile in profiles { result.runners[solver].solver == profile.solver }

  Plan {
    budget,
    minimum_turn,
    turns: [],
    unspent: budget,
    runners: profiles.map(profile => Runner(profile)),
    miss_chances: List.filled(target_count, 1.0),
  }
}

internal fn Plan.fill(edit self) {
  claim terminates

  chosen = @chosen_offers()
  for at, offer in chosen {
    invariant effort_of(chosen[at..]) <= @unspent
    invariant @has_the_solvers_of(old self)
    invariant @turns.last()?.solver == (old self).running_after(chosen[..at])

    @give(offer.solver, offer.effort)
  }
}

// Takes the fastest offer for as long as there is one. That can leave too little for a large offer,
// so it may be better to stop at some point and end with the largest, which is called a shortcut.
//
// What a shortcut leaves mustn't be handed out. A larger budget could take another shortcut that
// leaves less, and so reach fewer targets in all.
fn Plan.chosen_offers(self) -> List<Offer> {
  claim effort_of(result) <= @unspent
  claim @are_long_enough(result)

  var trial = copy self, taken = List<Offer>(), gain = 0.0, shortcut: Shortcut? = none
  while trial.offers() is some(offers) {
    decreases trial.successes_left()
    invariant effort_of(taken) + trial.unspent == @unspent
    invariant if shortcut is some(found) {
      found.kept <= taken.size and effort_of(taken[..found.kept]) + found.last.effort <= @unspent
    }

    invariant trial.has_the_solvers_of(self) and trial.turns.last()?.solver == @running_after(taken)
    invariant @are_long_enough(taken)
    invariant if shortcut is some(found) { @may_follow(taken[..found.kept], found.last) }

    ending = Shortcut { kept: taken.size, last: offers.largest, gain: gain + offers.largest.gain }
    if exceeds(ending.gain, shortcut?.gain else 0.0) { shortcut = ending }

    spec left = trial.successes_left()
    trial.give(offers.fastest.solver, offers.fastest.effort)
    prove 0 <= trial.successes_left() < left
    taken.push(offers.fastest)
    gain += offers.fastest.gain
  }

  if shortcut is some(better) and exceeds(better.gain, gain) {
    taken.truncate(better.kept)
    taken.push(better.last)
  }

  taken
}

fn Plan.give(edit self, solver: Size, effort: Effort) {
  proved require effort <= @unspent
  proved require effort >= @minimum_turn or @is_running(solver)

  claim @is_running(solver) and @has_the_solvers_of(old self)
  claim @turns.size <= old @turns.size + 1

  claim if solver < (old self).runners.size {
    effort_in(@turns, (old self).runners[solver].solver) >= effort
  }

  claim if (old self).passes_a_success(solver, effort) {
    @successes_left() < (old self).successes_left()
  }

  @runners[solver].advance(effort, edit @miss_chances)
  @unspent -= effort

  name = @runners[solver].solver
  if @turns.last()?.solver == name {
    @turns[@turns.size - 1].effort += effort
  } else {
    @turns.push(Turn { solver: name, effort })
  }
}

// A step that only carries on the turn under way can be any length.
fn Plan.shortest_step(self, solver: Str) -> Effort {
  if @turns.last()?.solver == solver { 0 } else { @minimum_turn }
}

// Tries every length of step, since a slow start can hide the best rate. Returns none if nothing
// that's affordable would reach another target.
fn Plan.offers(self) -> Offers? {
  claim if result is some(offers) {
    offers.fastest.effort <= @unspent and offers.largest.effort <= @unspent
  }

  claim if result is some(offers) {
    @passes_a_success(offers.fastest.solver, offers.fastest.effort)
  }

  claim if result is some(offers) {
    @may_follow([], offers.fastest) and @may_follow([], offers.largest)
  }

  var fastest: Offer? = none, largest: Offer? = none
  for solver, runner in @runners {
    shortest = @shortest_step(runner.solver)
    var gain = 0.0
    for success in runner.successes[runner.passed..] {
      // Successes within the shortest step all cost the same, so the last one's offer is the best.
      effort = max(success.effort - runner.given, shortest)
      if effort > @unspent { break }
      gain += @miss_chances[success.target] / F64(runner.pending[success.target])
      offer = Offer { solver, effort, gain }
      if offer.beats(fastest) { fastest = offer }
      if exceeds(gain, largest?.gain else 0.0) { largest = offer }
    }
  }

  Offers { fastest: try fastest, largest: try largest }
}

// A step that takes no effort has an infinite rate. Between equal rates, the larger gain wins.
fn Offer.beats(self, other: Offer?) -> Bool {
  rival = other else return @gain > 0.0

  // These are the two rates, each multiplied by both efforts.
  (ours, theirs) = (@gain * F64(rival.effort), rival.gain * F64(@effort))
  exceeds(ours, theirs) or (not exceeds(theirs, ours) and exceeds(@gain, rival.gain))
}

// A gain is a sum of floats, so gains that are really equal can differ by their rounding. This
// margin covers sums of some hundred thousand successes.
fn exceeds(amount: F64, other: F64) -> Bool { amount > other * (1.0 + 1e-10) }

fn Runner.new(profile: Profile) -> Runner {
  claim result.solver == profile.solver

  var successes = List<Success>()
  for target, trials in profile.trials {
    successes.append(trials.successes().map(effort => Success { effort, target }))
  }

  successes.sort_by_int(success => success.effort)
  Runner { solver: profile.solver, given: 0, successes, passed: 0, pending: profile.run_counts() }
}

fn Runner.advance(edit self, effort: Effort, edit miss_chances: List<F64>) {
  @given += effort
  while @successes.get(@passed) is some(success) and success.effort <= @given {
    edit pending = @pending[success.target]
    miss_chances[success.target] *= F64(pending - 1) / F64(pending)
    pending -= 1
    @passed += 1
  }
}

// The claims are written in terms of these definitions.

spec fn effort_of(offers: [Offer]) -> Int { offers.sum(offer => offer.effort) }

spec fn Plan.has_the_solvers_of(self, other: Plan) -> Bool {
  @runners.size == other.runners.size
    and every at, runner in @runners { runner.solver == other.runners[at].solver }
}

spec fn Plan.is_running(self, solver: Int) -> Bool {
  @turns.last()?.solver == @runners.get(solver)?.solver
}

// Whose turn would be under way, if the plan took these steps next.
spec fn Plan.running_after(self, steps: [Offer]) -> Text? {
  last = steps.last() else return @turns.last()?.solver
  @runners.get(last.solver)?.solver
}

spec fn Plan.may_follow(self, steps: [Offer], next: Offer) -> Bool {
  next.effort >= @minimum_turn or @running_after(steps) == @runners.get(next.solver)?.solver
}

spec fn Plan.are_long_enough(self, steps: [Offer]) -> Bool {
  every at, step in steps { @may_follow(steps[..at], step) }
}

spec fn Plan.successes_left(self) -> Int {
  @runners.sum(runner => runner.successes.size - runner.passed)
}

spec fn Plan.passes_a_success(self, solver: Int, effort: Int) -> Bool {
  @runners.get(solver) is some(runner)
    and runner.successes.get(runner.passed) is some(next)
    and next.effort <= runner.given + effort
}

// All that the turns give to a solver. If it isn't run that's -1, which is before any success.
pub spec fn effort_in(turns: [Turn], solver: Str) -> Int {
  if not turns.any(turn => turn.solver == solver) { return -1 }
  turns.sum(turn => if turn.solver == solver { turn.effort } else { 0 })
}
