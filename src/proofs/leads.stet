// Why one pass over all the solvers' updates finds the leaders at every budget.

part of comparison

proof fn leading_finds_the_leaders(
  comparison: Comparison,
  tallies: [Tally],
  ahead: [Size],
  budget: Int,
) {
  require comparison.has_shares(tallies, budget)
  require every solver in ahead { solver < tallies.size }
  require every at in 1..ahead.size { ahead[at - 1] < ahead[at] }
  require every solver, tally in tallies {
    ahead.has(solver) == (tally.share > 0.0 and not tallies.any(other => other.share > tally.share))
  }

  claim comparison.names_at(ahead) == comparison.leaders_by(budget)

  positions_pick_the_leaders(comparison, ahead, comparison.profiles.size, budget)
}

spec fn Comparison.has_shares(self, tallies: [Tally], budget: Int) -> Bool {
  tallies.size == @profiles.size
    and every solver, profile in @profiles { tallies[solver].share == profile.share_by(budget) }
}

spec fn Comparison.names_at(self, solvers: [Size]) -> [Text] {
  solvers.map(solver => @profiles[min(solver, @profiles.size - 1)].solver)
}

proof fn positions_pick_the_leaders(comparison: Comparison, ahead: [Size], done: Int, budget: Int) {
  require 0 <= done <= comparison.profiles.size
  require every solver in ahead { solver < done }
  require every at in 0..ahead.size {
    every earlier in 0..at { ahead[earlier] < ahead[at] }
  }

  require every solver in 0..done {
    ahead.has(solver) == comparison.is_ahead(comparison.profiles[solver], budget)
  }

  claim comparison.names_at(ahead)
    == comparison.profiles[..done]
      .filter(profile => comparison.is_ahead(profile, budget))
      .map(profile => profile.solver)

  if done > 0 {
    if ahead.has(done - 1) {
      prove ahead[ahead.size - 1] == done - 1
      positions_pick_the_leaders(comparison, ahead[..ahead.size - 1], done - 1, budget)
    } else {
      positions_pick_the_leaders(comparison, ahead, done - 1, budget)
    }
  }
}

spec fn are_updates_of(updates: [Update], curves: [List<Tally>]) -> Bool {
  (every update in updates {
    update.solver < curves.size
      and any tally in curves[update.solver] { identical(tally, update.tally) }
  })
    and every solver, curve in curves {
      every tally in curve { has_update(updates, solver, tally.budget) }
    }
}

spec fn has_update(updates: [Update], solver: Int, budget: Int) -> Bool {
  any update in updates { update.solver == solver and update.tally.budget == budget }
}

spec fn update_budget(updates: [Update], at: Int) -> Int {
  if 0 <= at < updates.size { updates[at].tally.budget } else { Int.max_value() + 1 }
}

// This tally has the solver's share until the solver's next update.
spec fn Comparison.lasts(self, solver: Int, tally: Tally, updates: [Update]) -> Bool {
  opaque

  0 <= solver < @profiles.size and every budget in tally.budget..Int.max_value() + 1 {
    tally.share == @profiles[solver].share_by(budget) or any update in updates {
      update.solver == solver and tally.budget < update.tally.budget <= budget
    }
  }
}

proof fn an_update_lasts(
  comparison: Comparison,
  solver: Int,
  curve: [Tally],
  at: Int,
  updates: [Update],
) {
  require 0 <= solver < comparison.profiles.size, 0 <= at < curve.size
  require comparison.profiles[solver].is_traced_by(curve)
  require every tally in curve { has_update(updates, solver, tally.budget) }

  claim comparison.lasts(solver, curve[at], updates)

  end = start_of(curve, at + 1, Int.max_value() + 1)
  prove comparison.profiles[solver].holds_until(curve[at], end)
}

proof fn merged_updates_last(comparison: Comparison, curves: [List<Tally>], updates: [Update]) {
  require curves.size == comparison.profiles.size, are_updates_of(updates, curves)
  require every solver, profile in comparison.profiles { profile.is_traced_by(curves[solver]) }

  claim every update in updates {
    update.solver < curves.size and comparison.lasts(update.solver, update.tally, updates)
  }

  claim every solver, curve in curves {
    curve.size > 0 and curve[0].budget == 0 and comparison.lasts(solver, curve[0], updates)
  }

  claim has_update(updates, 0, 0)

  prove every solver, curve in curves {
    every at in 0..curve.size { comparison.lasts(solver, curve[at], updates) }
  } by {
    an_update_lasts(comparison, solver, curve, at, updates)
  }
}

// Each solver's tally is from its latest update before `at`.
spec fn Comparison.is_caught_up(self, tallies: [Tally], updates: [Update], at: Int) -> Bool {
  tallies.size == @profiles.size
    and 0 <= at <= updates.size
    and (every solver, tally in tallies {
      @lasts(solver, tally, updates)
        and tally.budget <= if at == 0 { 0 } else { updates[at - 1].tally.budget }
    })
    and every update in updates[..at] {
      update.solver < tallies.size and update.tally.budget <= tallies[update.solver].budget
    }
}

proof fn tallies_last_until_the_next_update(
  comparison: Comparison,
  tallies: [Tally],
  updates: [Update],
  at: Int,
  budget: Int,
) {
  require comparison.is_caught_up(tallies, updates, at), at > 0
  require updates.sorted((a, b) => a.tally.budget < b.tally.budget)
  require updates[at - 1].tally.budget <= budget < update_budget(updates, at)

  claim comparison.has_shares(tallies, budget)
}

spec fn Comparison.are_leads_up_to(self, leads: [Lead], end: Int) -> Bool {
  lead_start(leads, 0, end) == 0
    and (every at in 1..leads.size { leads[at - 1].leaders != leads[at].leaders })
    and every at, lead in leads {
      lead.start < lead_start(leads, at + 1, end)
        and every budget in lead.start..lead_start(leads, at + 1, end) {
          lead.leaders == @leaders_by(budget)
        }
    }
}

spec fn is_recorded(before: [Lead], after: [Lead], budget: Int, leaders: [Text]) -> Bool {
  is_new = before.size == 0 or before[before.size - 1].leaders != leaders
  after.size == before.size + (if is_new { 1 } else { 0 })
    and (every at, lead in before {
      after[at].start == lead.start and identical(after[at].leaders, lead.leaders)
    })
    and (not is_new
      or (after[before.size].start == budget and after[before.size].leaders == leaders))
}
