// Narrows a comparison to some of its problems.

part of comparison

// Narrows the comparison to some of its problems, with the same targets. Returns none if there are
// no names, or if one of them isn't a problem here. It does no work for the problems left out.
pub fn Comparison.only(self, problems: [Str]) -> Comparison? {
  claim (result is not none)
    == (problems.size > 0 and every name in problems { @has_problem(name) })

  claim if result is some(narrowed) {
    narrowed.profiles.size == @profiles.size
      and every at, profile in @profiles { narrowed.profiles[at].is_part_of(profile, problems) }
  }

  claim if result is some(narrowed) {
    every name: Text {
      identical(
        narrowed.targets.get(name),
        if problems.has(name) { @targets.get(name) } else { none },
      )
    }
  }

  prove every name in problems { @has_problem(name) == @positions.has(name) } by {
    the_index_has_every_problem(self, name)
  }

  if problems.is_empty() { return none }

  var kept = List<Size>()
  for name in problems { kept.push(try @positions.get(name)) }
  kept.sort()
  kept.dedup()

  prove are_positions_of(kept, problems, @profiles[0].summaries)
  profiles = @profiles.map(profile => keep_rows(profile, kept))
  prove every at, profile in profiles { profile.is_part_of(@profiles[at], problems) } by {
    keeping_leaves_a_part(profile, @profiles[at], @profiles[0], kept, problems)
  }

  prove every at, profile in profiles { profile.has_the_rows_of(profiles[0]) } by {
    keeping_keeps_the_rows_alike(profile, @profiles[at], profiles[0], @profiles[0], kept)
  }

  prove every name: Text {
    problems.has(name) == profiles[0].summaries.any(summary => summary.problem == name)
  } by {
    a_part_has_the_named_problems(profiles[0], @profiles[0], problems, name)
  }

  var targets = Map<Text, Targets>()
  for summary in profiles[0].summaries {
    if @targets.get(summary.problem) is some(derived) { targets[summary.problem] = derived }
  }

  Comparison(targets, profiles)
}

// Keeps the problems at these positions.
fn keep_rows(whole: Profile, kept: [Size]) -> Profile {
  proved require kept.size > 0 and are_ascending(kept)
  proved require every position in kept { position < whole.summaries.size }

  claim keeps(result, whole, kept)

  summaries = kept.map(at => whole.summaries[at])
  trials = kept.flat_map(at => copy whole.row(at))
  proof kept_rows_are_whole(whole, kept)
  Profile.from_rows(whole.solver, summaries, trials)
}

// The claims are written in terms of these definitions.

pub spec fn Comparison.has_problem(self, name: Str) -> Bool {
  any trials in @profiles[0].trials { trials.problem == name }
}

// It has the whole profile's summaries at these positions, and their rows of trials.
spec fn keeps(narrowed: Profile, whole: Profile, kept: [Size]) -> Bool {
  narrowed.solver == whole.solver
    and narrowed.summaries.size == kept.size
    and (every at, position in kept {
      position < whole.summaries.size
        and identical(narrowed.summaries[at], whole.summaries[position])
    })
    and identical(narrowed.trials, rows_at(whole, kept))
    and narrowed.trials.size == kept.size * width_of(whole.trials, whole.summaries)
}

spec fn rows_at(whole: Profile, kept: [Size]) -> [Trials] { kept.flat_map(at => whole.row_at(at)) }
