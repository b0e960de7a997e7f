// Who is ahead at each budget, and where that changes.

part of comparison

// A stretch of budgets with the same leaders. It lasts until the next one starts.
pub data Lead {
  start: Effort,
  leaders: List<Text>,  // Several if they're tied, and none until somebody has reached a target.

  // The first budget in this stretch at which there might have been other leaders, had no run been
  // cut off and the targets stayed the same.
  in_doubt_from: Effort?,
}

// Returns the solvers that have the largest share at this budget, unless that share is 0.
pub fn Comparison.leaders_at(self, budget: Effort) -> List<Text> {
  claim result == @leaders_by(budget)

  tallies = @profiles.map(profile => profile.tally(budget))
  ahead = leading(tallies)
  proof leading_finds_the_leaders(self, tallies, ahead, budget)
  @names_of(ahead)
}

// The first lead starts at a budget of 0, and each of the others at a budget where the leaders
// change.
pub fn Comparison.leads(self) -> List<Lead> {
  claim result.size > 0 and result[0].start == 0
  claim every at in 1..result.size {
    result[at - 1].start < result[at].start and result[at - 1].leaders != result[at].leaders
  }

  claim every at, lead in result {
    every budget in lead.start..lead_start(result, at + 1, Int.max_value() + 1) {
      lead.leaders == @leaders_by(budget)
    }
  }

  curves = @profiles.map(profile => profile.curve())
  updates = merged(curves)
  proof merged_updates_last(self, curves, updates)

  var tallies = curves.map(curve => curve[0]), leads = List<Lead>()
  spec var covered = 0
  for at, update in updates {
    invariant @is_caught_up(tallies, updates, at)
    invariant covered == update_budget(updates, at)
    invariant @are_leads_up_to(leads, covered)

    tallies[update.solver] = update.tally
    budget = update.tally.budget

    // All the updates at one budget are taken together, or a tie would look like a brief lead.
    if updates.get(at + 1)?.tally.budget == budget { continue }

    ahead = leading(tallies)
    leaders = @names_of(ahead)
    spec covered = update_budget(updates, at + 1)
    prove every later in budget..covered { leaders == @leaders_by(later) } by {
      tallies_last_until_the_next_update(self, tallies, updates, at + 1, later)
      leading_finds_the_leaders(self, tallies, ahead, later)
    }

    record(edit leads, budget, leaders, is_in_doubt(tallies, ahead))
  }

  leads
}

fn record(edit leads: List<Lead>, budget: Effort, leaders: [Text], is_doubtful: Bool) {
  claim is_recorded(old leads, leads, budget, leaders)

  if leads.last()?.leaders != leaders {
    leads.push(Lead { start: budget, leaders, in_doubt_from: none })
  }

  edit lead = leads[leads.size - 1]
  if lead.in_doubt_from is none and is_doubtful { lead.in_doubt_from = budget }
}

// Every solver's curve, in order of budget.
fn merged(curves: [List<Tally>]) -> List<Update> {
  claim result.sorted((a, b) => a.tally.budget < b.tally.budget)
  claim are_updates_of(result, curves)

  var updates = List<Update>()
  for solver, curve in curves { updates.append(curve.map(tally => Update { solver, tally })) }

  updates.sort_by_int(update => update.tally.budget)
  updates
}

// The next tally on one solver's curve.
type Update { solver: Size, tally: Tally }

fn Comparison.names_of(self, solvers: [Size]) -> List<Text> {
  solvers.map(solver => @profiles[solver].solver)
}

// Returns the leaders' positions.
fn leading(tallies: [Tally]) -> List<Size> {
  claim every solver in result { solver < tallies.size }
  claim every at in 1..result.size { result[at - 1] < result[at] }
  claim every solver, tally in tallies {
    result.has(solver)
      == (tally.share > 0.0 and not tallies.any(other => other.share > tally.share))
  }

  top = top_share(tallies)
  var leaders = List<Size>()
  for solver, tally in tallies {
    if top > 0.0 and tally.share == top { leaders.push(solver) }
  }

  leaders
}

fn top_share(tallies: [Tally]) -> F64 {
  claim not tallies.any(tally => tally.share > result)
  claim result == 0.0 or (result > 0.0 and tallies.any(tally => tally.share == result))

  var top = 0.0
  for tally in tallies {
    if tally.share > top { top = tally.share }
  }

  top
}

// A sole leader's own cutoffs raise no doubt, since they could only have widened its lead.
fn is_in_doubt(tallies: [Tally], leaders: [Size]) -> Bool {
  top = top_share(tallies)
  for solver, tally in tallies {
    is_sole_leader = leaders.size == 1 and leaders[0] == solver
    if tally.undecided > 0 and tally.best_case_share >= top and not is_sole_leader { return true }
  }

  false
}

// The claims are written in terms of these definitions.

// The solvers that have reached something and have nobody ahead of them, in the usual order.
pub spec fn Comparison.leaders_by(self, budget: Int) -> [Text] {
  opaque

  @profiles.filter(profile => @is_ahead(profile, budget)).map(profile => profile.solver)
}

spec fn Comparison.is_ahead(self, profile: Profile, budget: Int) -> Bool {
  profile.share_by(budget) > 0.0
    and every other in @profiles { other.share_by(budget) <= profile.share_by(budget) }
}

pub spec fn lead_start(leads: [Lead], at: Int, end: Int) -> Int {
  if 0 <= at < leads.size { leads[at].start } else { end }
}
