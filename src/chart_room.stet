// Why one teller's sightings can always stay where they were guessed, if they're far enough apart.
// None of this is ever run.
part of chart

// Whether every sighting there is would fit between any two of the anchor's.
pub spec fn has_room(tellers: [Int], guesses: [Int], anchor: Int) -> Bool {
  guesses.size == tellers.size and every later in 0..tellers.size {
    every earlier in 0..later {
      if tellers[earlier] == anchor and tellers[later] == anchor {
        guesses[earlier] + tellers.size <= guesses[later]
      }
    }
  }
}

pub spec fn keeps(tellers: [Int], guesses: [Int], anchor: Int, positions: [Int]) -> Bool {
  guesses.size == tellers.size and positions.size == tellers.size and every at, teller in tellers {
    if teller == anchor { positions[at] == guesses[at] }
  }
}

// How many of the positions are nearer home than this one.
spec fn rank(positions: [Int], position: Int) -> Int {
  claim 0 <= result <= positions.size

  last = positions.last() else return 0
  rank(positions[..positions.size - 1], position) + if last < position { 1 } else { 0 }
}

proof fn ranks_keep_order(positions: [Int], nearer: Int, farther: Int) {
  require nearer < farther

  claim rank(positions, nearer) <= rank(positions, farther)
  claim if positions.has(nearer) { rank(positions, nearer) < rank(positions, farther) }

  if positions.size > 0 {
    ranks_keep_order(positions[..positions.size - 1], nearer, farther)
  }
}

// The same coast, with its gaps closed up.
spec fn packed(positions: [Int]) -> [Int] { positions.map(position => rank(positions, position)) }

proof fn packed_coast_fits(chart: Chart, positions: [Int]) {
  require fits(chart.tellers, chart.identifications, positions)

  claim fits(chart.tellers, chart.identifications, packed(positions))
  claim every each in packed(positions) { 0 <= each <= positions.size }

  prove every a in 0..positions.size {
    every b in 0..positions.size {
      if positions[a] < positions[b] {
        rank(positions, positions[a]) < rank(positions, positions[b])
      }
    }
  } by {
    if positions[a] < positions[b] { ranks_keep_order(positions, positions[a], positions[b]) }
  }
}

// An anchor's position on the packed coast, and how far it has to move to be where it was guessed.
spec data Shift { from: Int, distance: Int }

// Each position moves as far as any anchor that isn't beyond it.
spec fn shift_at(shifts: [Shift], least: Int, position: Int) -> Int {
  claim result >= least and every shift in shifts {
    if shift.from <= position { shift.distance <= result }
  }

  claim result == least
    or any shift in shifts { shift.from <= position and shift.distance == result }

  last = shifts.last() else return least
  before = shift_at(shifts[..shifts.size - 1], least, position)
  if last.from <= position { max(before, last.distance) } else { before }
}

// The packed coast, opened up again just before each of the anchor's sightings.
spec fn anchored(tellers: [Int], guesses: [Int], anchor: Int, tight: [Int]) -> [Int] {
  least = -farthest(guesses) - tellers.size
  shifts = shifts_of(tellers, guesses, anchor, tight, least)
  tight.map(position => position + shift_at(shifts, least, position))
}

spec fn shifts_of(
  tellers: [Int],
  guesses: [Int],
  anchor: Int,
  tight: [Int],
  least: Int,
) -> [Shift] {
  range_list(0, tight.size).map(at => Shift {
    from: tight[at],
    distance: if tellers.get(at) == anchor and at < guesses.size {
      guesses[at] - tight[at]
    } else {
      least
    },
  })
}

proof fn anchored_coast_fits(chart: Chart, guesses: [Int], anchor: Int, tight: [Int]) {
  require has_room(chart.tellers, guesses, anchor)
  require fits(chart.tellers, chart.identifications, tight)
  require every each in tight { 0 <= each <= tight.size }

  spec opened = anchored(chart.tellers, guesses, anchor, tight)
  claim fits(chart.tellers, chart.identifications, opened)
  claim keeps(chart.tellers, guesses, anchor, opened)
}

// Each sighting is where the anchored coast has it or where `limits` do, whichever is nearer home.
spec fn Chart.anchored_below(self, guesses: [Int], anchor: Int, limits: [Int]) -> [Int] {
  opened = anchored(@tellers, guesses, anchor, packed(@witness.positions))
  range_list(0, min(opened.size, limits.size)).map(at => min(opened[at], limits[at]))
}

proof fn anchored_below_fits(chart: Chart, guesses: [Int], anchor: Int, limits: [Int]) {
  require has_room(chart.tellers, guesses, anchor)
  require fits(chart.tellers, chart.identifications, limits), is_within(guesses, limits)

  spec lowest = chart.anchored_below(guesses, anchor, limits)
  claim fits(chart.tellers, chart.identifications, lowest) and is_within(lowest, limits)
  claim keeps(chart.tellers, guesses, anchor, lowest)

  packed_coast_fits(chart, chart.witness.positions)
  anchored_coast_fits(chart, guesses, anchor, packed(chart.witness.positions))
}

proof fn is_below_the_farthest(chart: Chart, lowest: Line, limits: [Int], ceilings: [Int]) {
  require chart.is_farthest_within(ceilings, limits)
  require fits(chart.tellers, chart.identifications, lowest.positions),
    is_within(lowest.positions, limits)

  claim is_within(lowest.positions, ceilings)
}

proof fn is_beyond_the_nearest(chart: Chart, highest: Line, guesses: [Int], positions: [Int]) {
  require chart.is_nearest_beyond(positions, guesses)
  require fits(chart.tellers, chart.identifications, highest.positions)
  require is_within(guesses, highest.positions)

  claim is_within(positions, highest.positions)
}
