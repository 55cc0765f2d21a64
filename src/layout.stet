// Lays a chart's sightings out along the coast, as near to a guess at each as the chart allows.
part layout_proof

import ./chart { Chart, ImaginedCoast, fits }

// Lays the sightings out, but keeps one witness's where they were guessed. Any other that would
// push one of those outward is first drawn back, just far enough.
pub fn lay_out_around(chart: Chart, guesses: [Int], anchor: Int) -> List<Int> {
  require guesses.size == chart.witnesses.size

  claim fits(chart.witnesses, chart.identifications, result)
  claim if has_room(chart.witnesses, guesses, anchor) {
    keeps(chart.witnesses, guesses, anchor, result)
  }

  free = lay_out(chart, guesses)
  held = List.filled_by(free.size, at => if chart.witnesses[at] == anchor {
    guesses[at]
  } else {
    free[at]
  })

  if held == free { return free }
  ceilings = pull_in(chart, held)

  // Some coast has the anchor's sightings at their guesses, so none of those was drawn back.
  prove if has_room(chart.witnesses, guesses, anchor) {
    keeps(chart.witnesses, guesses, anchor, ceilings)
  } by {
    anchored_below_fits(chart, guesses, anchor, free)
  }

  drawn_back = List.filled_by(guesses.size, at => min(guesses[at], ceilings[at]))
  lay_out(chart, drawn_back)
}

// Whether every sighting there is would fit between any two of the anchor's.
pub spec fn has_room(witnesses: [Int], guesses: [Int], anchor: Int) -> Bool {
  guesses.size == witnesses.size and every later in 0..witnesses.size {
    every earlier in 0..later {
      if witnesses[earlier] == anchor and witnesses[later] == anchor {
        guesses[earlier] + witnesses.size <= guesses[later]
      }
    }
  }
}

pub spec fn keeps(witnesses: [Int], guesses: [Int], anchor: Int, positions: [Int]) -> Bool {
  guesses.size == witnesses.size
    and positions.size == witnesses.size
    and every at, witness in witnesses {
      if witness == anchor { positions[at] == guesses[at] }
    }
}

spec fn farthest(positions: [Int]) -> Int {
  claim result >= 0 and every position in positions { -result <= position <= result }

  last = positions.last() else return 0
  max(farthest(positions[..positions.size - 1]), max(last, -last))
}

spec fn is_within(positions: [Int], limits: [Int]) -> Bool {
  positions.size == limits.size and every at, position in positions { position <= limits[at] }
}

// Each sighting has been moved outward from its guess, and no farther than any fitting coast has
// it.
spec fn is_nearest_beyond(chart: Chart, positions: [Int], guesses: [Int]) -> Bool {
  is_within(guesses, positions) and every other: ImaginedCoast {
    if fits(chart.witnesses, chart.identifications, other.positions)
        and is_within(guesses, other.positions) {
      is_within(positions, other.positions)
    }
  }
}

// The same, toward home.
spec fn is_farthest_within(chart: Chart, positions: [Int], guesses: [Int]) -> Bool {
  is_within(positions, guesses) and every other: ImaginedCoast {
    if fits(chart.witnesses, chart.identifications, other.positions)
        and is_within(other.positions, guesses) {
      is_within(other.positions, positions)
    }
  }
}

// Takes a guess at each sighting's position along the coast, and moves sightings outward until the
// positions agree with every account and identification. That always ends, since no trail goes
// onward and comes back.
fn lay_out(chart: Chart, guesses: [Int]) -> List<Int> {
  require guesses.size == chart.witnesses.size

  claim fits(chart.witnesses, chart.identifications, result)
  claim terminates
  claim is_nearest_beyond(chart, result, guesses)

  // No sighting is ever moved past where it is on the imagined coast, once that's been shifted to
  // lie beyond all the guesses.
  spec imagined = chart.imagined.positions
  spec shift = farthest(guesses) + farthest(imagined)
  spec limits = imagined.map(position => position + shift)

  var positions = guesses.list()
  while misplaced(chart, positions) is some(step) {
    invariant is_within(positions, limits) and is_nearest_beyond(chart, positions, guesses)
    decreases limits.sum() - positions.sum()

    positions[step.to] = positions[step.from] + step.gap
  }

  positions
}

// The same as `lay_out`, except that it moves sightings toward home.
fn pull_in(chart: Chart, guesses: [Int]) -> List<Int> {
  require guesses.size == chart.witnesses.size

  claim fits(chart.witnesses, chart.identifications, result)
  claim terminates
  claim is_farthest_within(chart, result, guesses)

  spec imagined = chart.imagined.positions
  spec shift = farthest(guesses) + farthest(imagined)
  spec limits = imagined.map(position => position - shift)

  var positions = guesses.list()
  while misplaced(chart, positions) is some(step) {
    invariant is_within(limits, positions) and is_farthest_within(chart, positions, guesses)
    decreases positions.sum() - limits.sum()

    positions[step.from] = positions[step.to] - step.gap
  }

  positions
}

// `to` has to be at least `gap` beyond `from`.
data Step { from: Size, to: Size, gap: Int }

// Returns a step of an account or an identification that the positions are at odds with.
fn misplaced(chart: Chart, positions: [Int]) -> Step? {
  require positions.size == chart.witnesses.size

  claim if result is none { fits(chart.witnesses, chart.identifications, positions) }
  claim if result is some(step) {
    step.from < positions.size
      and step.to < positions.size
      and positions[step.to] < positions[step.from] + step.gap
      and ((step.gap == 0 and chart.is_identified(step.from, step.to))
        or (step.gap == 1 and chart.is_told_before(step.from, step.to)))
  }

  for pair in chart.identifications {
    if positions[pair.first] < positions[pair.second] {
      return Step { from: pair.second, to: pair.first, gap: 0 }
    }

    if positions[pair.second] < positions[pair.first] {
      return Step { from: pair.first, to: pair.second, gap: 0 }
    }
  }

  // An account is in order if each sighting is beyond the one just before it.
  for later in 0..positions.size {
    earlier = chart.witnesses[..later].find_last_where(witness => witness == chart.witnesses[later])
      else continue
    if positions[later] <= positions[earlier] { return Step { from: earlier, to: later, gap: 1 } }
  }

  none
}
