// Who is ahead at each budget, and where that changes.

part of comparison

// A stretch of budgets with the same leaders. It lasts until the next one starts.
pub data Lead {
  start: Effort,
  leaders: List<Text>,  // Several if they're tied, and none until somebody has reached a target.

  // The first budget in this stretch at which there might have been other leaders, had no run been
  // cut off.
  in_doubt_from: Effort?,
}

// Returns the solvers that have the largest share at this budget, unless that share is 0.
pub fn Comparison.leaders_at(self, budget: Effort) -> List<Text> {
  @names_of(leading(@profiles.map(profile => profile.tally(budget))))
}

// The first lead starts at a budget of 0, and each of the others at a budget where the leaders
// change.
pub fn Comparison.leads(self) -> List<Lead> {
  curves = @profiles.map(profile => profile.curve())
  var steps = List<Step>()
  for solver, curve in curves { steps.append(curve.map(tally => Step { solver, tally })) }
  steps.sort_by_int(step => step.tally.budget)

  var tallies = curves.map(curve => curve[0]), leads = List<Lead>()

  // All the steps at one budget are taken together, or a tie would look like a brief lead.
  for together in steps.chunks_by(step => step.tally.budget) {
    for step in together { tallies[step.solver] = step.tally }
    budget = together[0].tally.budget
    ahead = leading(tallies)
    leaders = @names_of(ahead)
    if leads.last()?.leaders != leaders {
      leads.push(Lead { start: budget, leaders, in_doubt_from: none })
    }

    edit lead = leads[leads.size - 1]
    if lead.in_doubt_from is none and is_in_doubt(tallies, ahead) { lead.in_doubt_from = budget }
  }

  leads
}

type Step { solver: Size, tally: Tally }

fn Comparison.names_of(self, solvers: [Size]) -> List<Text> {
  solvers.map(solver => @profiles[solver].solver)
}

// Returns the leaders' positions.
fn leading(tallies: [Tally]) -> List<Size> {
  claim every solver in result { solver < tallies.size }
  claim every solver, tally in tallies {
    result.has(solver)
      == (tally.share > 0.0 and not tallies.any(other => other.share > tally.share))
  }

  top = top_share(tallies)
  var leaders = List<Size>()
  for solver, tally in tallies {
    invariant every leader in leaders {
      leader < solver and tallies[leader].share == top and top > 0.0
    }

    if top > 0.0 and tally.share == top { leaders.push(solver) }
  }

  leaders
}

fn top_share(tallies: [Tally]) -> F64 {
  claim not tallies.any(tally => tally.share > result)
  claim result == 0.0 or (result > 0.0 and tallies.any(tally => tally.share == result))

  var top = 0.0
  for tally in tallies {
    if tally.share > top { top = tally.share }
  }

  top
}

// A sole leader's own cutoffs raise no doubt, since they could only have widened its lead.
fn is_in_doubt(tallies: [Tally], leaders: [Size]) -> Bool {
  top = top_share(tallies)
  for solver, tally in tallies {
    is_sole_leader = leaders.size == 1 and leaders[0] == solver
    if tally.undecided > 0 and tally.best_case_share >= top and not is_sole_leader { return true }
  }

  false
}
