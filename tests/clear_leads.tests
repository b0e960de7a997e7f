import profiles { ClearLead, Effort, Run, Strictness }
import ./helpers {
  against_stopped_runs, compare_on_zero, falling_short, leads_of, opposite_runs, overtaking_runs,
  repeats, three_solvers_runs,
}

fn clear_leads_of(runs: [Run], strictness: Strictness = 3.0) -> List<ClearLead> {
  compare_on_zero(runs).clear_leads(strictness)
}

fn lead(solver: Str, start: Effort, first_clear: Effort, last_clear: Effort?) -> ClearLead {
  ClearLead { solver, start, first_clear, last_clear }
}

test "a lead that may be luck isn't clear" {
  expect clear_leads_of(repeats("a", "p", 10, [(6, 5)]) + repeats("b", "p", 10, [(4, 5)]))
    .is_empty()
}

test "a lead that stays clear has no last budget" {
  runs = repeats("a", "p", 10, [(1, 5)]) + repeats("b", "p", 10, [(9, 5)])
  expect compare_on_zero(runs).clear_leads() == [lead("b", 5, 5, none)]
  expect clear_leads_of(runs, 4.0).is_empty()
}

test "a lead stops being clear past enough of a rival's cutoffs" {
  expect clear_leads_of(against_stopped_runs(4, :cut_off)) == [lead("a", 5, 5, 10)]
  expect clear_leads_of(against_stopped_runs(3, :cut_off)) == [lead("a", 5, 5, none)]
  expect clear_leads_of(against_stopped_runs(4, :failed)) == [lead("a", 5, 5, none)]
}

test "a tie is no clear lead, but a narrowed comparison may have one" {
  comparison = compare_on_zero(opposite_runs())
  expect comparison.clear_leads().is_empty()
  expect comparison.only(["q"])?.clear_leads() == [lead("b", 5, 5, none)]
}

test "a lapse doesn't split a clear lead, and a lead may only become clear later" {
  comparison = compare_on_zero(overtaking_runs())
  expect leads_of(comparison) == ["0:", "1:b", "5:a", "30:b"]
  expect comparison.clear_leads() == [lead("a", 5, 5, 29), lead("b", 30, 40, none)]
}

test "a clear lead has to be clear of every other solver" {
  expect clear_leads_of(three_solvers_runs()).is_empty()
}

test "being clear of each rival at a different budget isn't enough" {
  runs = repeats("a", "p", 10, [(8, 5), (2, 20)])
    + repeats("b", "p", 10, [(5, 10)])
    + repeats("c", "p", 10, [(2, 5)])

  comparison = compare_on_zero(runs)
  expect comparison.contenders(5) == ["a", "c"]
  expect comparison.contenders(20) == ["a", "b"]
  expect comparison.clear_leads().is_empty()
}

test "one solver has no clear leads" {
  expect clear_leads_of(repeats("a", "p", 10, [(10, 5)])).is_empty()
}

test "a solver's earlier clear lead keeps its last budget" {
  runs = repeats("a", "p", 10, [(10, 5)])
    + repeats("a", "q", 10, [(10, 20)])
    + repeats("b", "p", 10, [(10, 10)])
    + repeats("b", "q", 10)

  expect clear_leads_of(runs) == [lead("a", 5, 5, 9), lead("a", 20, 20, none)]
}

test "only the final lead is without a last budget, after another solver's in between" {
  runs = repeats("a", "p", 10, [(10, 5)])
    + repeats("a", "q", 10, [(10, 20)])
    + repeats("a", "r", 10, [(10, 20)])
    + repeats("b", "p", 10, [(10, 10)])
    + repeats("b", "q", 10, [(10, 10)])
    + List.filled(10, falling_short("b", "r", spent: 100))

  expect clear_leads_of(runs)
    == [lead("a", 5, 5, 9), lead("b", 10, 10, 19), lead("a", 20, 20, none)]
}

test "a lead can be clear at the least budget, or only at the largest" {
  effort = each(0, Int.max_value())
  expect clear_leads_of(repeats("a", "p", 10, [(10, effort)]) + repeats("b", "p", 10))
    == [lead("a", effort, effort, none)]
}

test "no budget is past a cutoff at the largest one" {
  largest = Int.max_value()
  expect clear_leads_of(against_stopped_runs(4, :cut_off, largest)) == [lead("a", 5, 5, none)]
  expect clear_leads_of(against_stopped_runs(4, :cut_off, largest - 1))
    == [lead("a", 5, 5, largest - 1)]
}
