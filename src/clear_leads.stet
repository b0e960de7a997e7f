// Which leads are more than luck.

part of comparison

// A lead whose sole leader is, at some budget within it, clearly ahead of every other solver.
pub data ClearLead {
  solver: Text,
  start: Effort,  // The lead's own start.

  // The first and last such budgets, between which it may lapse. There's no last one if it's still
  // clear at the largest budget.
  first_clear: Effort,
  last_clear: Effort?,
}

// Returns those of `leads` that are clear, in order.
pub fn Comparison.clear_leads(
  self,
  strictness: Strictness = default_strictness,
) -> List<ClearLead> {
  claim every lead in result { @names_only_the_leader(lead) }

  if @profiles.size == 1 { return [] }

  leads = @leads()
  var race = Race(@profiles, @scale(), strictness), clear = List<ClearLead>()
  for at, lead in leads {
    [solver] = lead.leaders else continue
    leader = @profiles.find_where(profile => profile.solver == solver)
      else panic("a leader is one of the solvers")

    end = if at + 1 < leads.size { leads[at + 1].start - 1 } else { Int.max_value() }
    (first_clear, last) = race.clear_span(leader, lead.start, end) else continue
    last_clear = if last == Int.max_value() { none } else { some(last) }
    clear.push(ClearLead { solver, start: lead.start, first_clear, last_clear })
  }

  clear
}

// The claims are written in terms of these definitions.

// Its solver is the sole leader at every budget from its start to its last, or from then on.
pub spec fn Comparison.names_only_the_leader(self, lead: ClearLead) -> Bool {
  opaque

  last = lead.last_clear else Int.max_value()
  lead.start <= lead.first_clear <= last
    and every budget in lead.start..last + 1 { @leaders_by(budget) == [lead.solver] }
}
