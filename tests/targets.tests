import profiles { Finite, Gap, Goal, Outcome, Problem, Run, compare }
import random { Rng }
import ./helpers { run_of }
import ./model { by_hand }

fn targets_between(best_known: Finite, baseline: Finite, gaps: [Gap]) -> List<F64>? {
  problem = Problem { name: "p", best_known, baseline }
  comparison =
    compare([problem], [run_of("a", "p", [(1, best_known / 2.0 + baseline / 2.0)])], gaps)
  comparison.targets.get("p")?.values
}

test "a run that lands exactly on a target reaches it, and one just short of it doesn't" {
  problem = Problem { name: "p", best_known: 0.0, baseline: 90.0 }
  runs = [run_of("a", "p", [(5, 63.0)]), run_of("a", "p", [(5, 63.00000000000001)])]
  trials = compare([problem], runs, [0.7]).profiles[0].trials[0]
  expect trials.outcomes == [:reached(5), :missed(100)]
  expect trials.target == 63.0
  expect targets_between(0.0, 100.0, [0.29]) == [29.0]
}

test "so does one that maximizes, with derived ends and the default gaps" {
  runs = [0.9, 0.85, 0.8499999999999999].map(value => run_of("a", "p", [(1, 0.8), (2, value)]))
  comparison = compare([Problem { name: "p", goal: :maximize }], runs)
  expect comparison.targets.get("p")?.values == [0.85, 0.89, 0.899, 0.8999, 0.89999]

  tally = comparison.profiles[0].tally(2)
  expect (tally.attempts, tally.reached, tally.share) == (15, 6, 0.4)
}

test "the ends and the gap are taken as their shortest decimals" {
  expect targets_between(-1e308, 1e308, [0.0, 0.5, 0.75, 1.0]) == [-1e308, 0.0, 5e307, 1e308]
  expect targets_between(0.1, 0.7, [0.5]) == [0.4]
  expect targets_between(0.0, 90.0, [0.3333333333333333]) == [29.999999999999996]
}

// These are few enough digits that a float prints them back.
type Digits = Int where -1_000_000_000 <= it <= 1_000_000_000
type Power = Int where -290 <= it <= 290
type TenThousandths = Int where 0 <= it <= 10_000

// The float just past this one, on the side that's worse by the goal.
fn next_worse(goal: Goal, value: F64) -> F64 {
  value.nextafter(if goal is :minimize { F64.infinity() } else { -F64.infinity() })
}

// The outcomes of two runs: one that lands on the target, and one that's a float short of it.
fn outcomes_around(target: F64, problem: Problem, others: [Run], gap: Gap) -> List<Outcome> {
  near = [target, next_worse(problem.goal, target)].map(value => run_of("a", "p", [(5, value)]))
  compare([problem], others + near, [gap]).profiles[0].trials[0].outcomes[others.size..]
}

test "a value that's worked out by hand reaches its target, and the next worse float misses" (
  best: Digits,
  baseline: Digits,
  power: Power,
  gap: TenThousandths,
) {
  goal: Goal = if best <= baseline { :minimize } else { :maximize }
  (end, start) = (F64.from_decimal(best, power), F64.from_decimal(baseline, power))
  target = F64.from_decimal(10_000 * best + gap * (baseline - best), power - 4)
  part: Gap = F64.from_decimal(gap, -4)
  others = List.filled(3, run_of("a", "p", [(1, start), (2, end)]))

  given = Problem { name: "p", goal, best_known: end, baseline: start }
  expect outcomes_around(target, given, others, part) == [:reached(5), :missed(100)]

  // The other runs make the derived ends the same as the given ones. The next test has equal ends.
  if start != end {
    expect outcomes_around(target, Problem { name: "p", goal }, others, part)
      == [:reached(5), :missed(100)]
  }
}

test "where only one run starts a float short of the best, the target rounds to either end" (
  best: Digits,
  power: Power,
  gap: TenThousandths,
) {
  goal = each(Goal.all)
  end = F64.from_decimal(best, power)
  part: Gap = F64.from_decimal(gap, -4)
  others = List.filled(3, run_of("a", "p", [(1, end), (2, end)]))

  // The median start is the best, so that run's value is the derived baseline.
  baseline = next_worse(goal, end)
  expect outcomes_around(end, Problem { name: "p", goal }, others, part) == [
    :reached(5),
    if by_hand(end, baseline, part) == baseline { :reached(5) } else { :missed(100) },
  ]
}

// Some have every digit in use, some are tiny or huge, and some are whole numbers whose halfway
// points tie.
fn any_end(edit rng: Rng) -> Finite {
  size = match rng.below(5) {
    0 => rng.float()
    1 => F64.from_bits(u64(rng.below(100)))
    2 => F64.from_bits(F64.max_value().bits() - u64(rng.below(100)))
    3 => F64((1 << 53) + rng.below(100))
    else => F64.from_bits(u64(rng.below(Int(F64.infinity().bits()))))
  }

  if rng.below(2) == 0 { size } else { -size }
}

test "targets match the model, whatever the sizes of their ends and gaps" (seed: u64) {
  var rng = random.new(seed)
  (best, baseline) = (any_end(edit rng), any_end(edit rng))
  gaps: List<Gap> = [0.0, 5e-324, 0.5, 1.0, rng.float(), rng.float().ldexp(-rng.below(1074))]
  problem = Problem { name: "p", goal: if best <= baseline { :minimize } else { :maximize } }
  comparison = compare([problem], [run_of("a", "p", [(1, baseline), (2, best)])], gaps)
  expect comparison.targets.get("p")?.values == gaps.map(gap => by_hand(best, baseline, gap))
}
