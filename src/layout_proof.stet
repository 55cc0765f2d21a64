// Why `lay_out_around` can always keep one witness's sightings where they were guessed, if they're
// far enough apart. None of this is ever run.
part of layout

// How many of the positions are nearer home than this one.
spec fn rank(positions: [Int], position: Int) -> Int {
  claim 0 <= result <= positions.size

  last = positions.last() else return 0
  rank(positions[..positions.size - 1], position) + if last < position { 1 } else { 0 }
}

// The same coast, with its gaps closed up.
spec fn packed(positions: [Int]) -> [Int] { positions.map(position => rank(positions, position)) }

proof fn packed_coast_fits(chart: Chart, positions: [Int]) {
  require fits(chart.witnesses, chart.identifications, positions)

  claim fits(chart.witnesses, chart.identifications, packed(positions))
  claim every each in packed(positions) { 0 <= each <= positions.size }
}

// An anchor's position on the packed coast, and how far it has to move to be where it was guessed.
spec data Shift { from: Int, distance: Int }

// Each position moves as far as any anchor that isn't beyond it.
spec fn shift_at(shifts: [Shift], least: Int, position: Int) -> Int {
  claim result >= least and every shift in shifts {
    if shift.from <= position { shift.distance <= result }
  }

  claim result == least
    or any shift in shifts { shift.from <= position and shift.distance == result }

  last = shifts.last() else return least
  before = shift_at(shifts[..shifts.size - 1], least, position)
  if last.from <= position { max(before, last.distance) } else { before }
}

// The packed coast, opened up again just before each of the anchor's sightings.
spec fn anchored(witnesses: [Int], guesses: [Int], anchor: Int, tight: [Int]) -> [Int] {
  least = -farthest(guesses) - witnesses.size
  shifts = shifts_of(witnesses, guesses, anchor, tight, least)
  tight.map(position => position + shift_at(shifts, least, position))
}

spec fn shifts_of(
  witnesses: [Int],
  guesses: [Int],
  anchor: Int,
  tight: [Int],
  least: Int,
) -> [Shift] {
  range_list(0, tight.size).map(at => Shift {
    from: tight[at],
    distance: if witnesses.get(at) == anchor and at < guesses.size {
      guesses[at] - tight[at]
    } else {
      least
    },
  })
}

// There's room, so each of the anchor's sightings moves at least as far as those before it.
proof fn anchored_coast_fits(chart: Chart, guesses: [Int], anchor: Int, tight: [Int]) {
  require has_room(chart.witnesses, guesses, anchor)
  require fits(chart.witnesses, chart.identifications, tight)
  require every each in tight { 0 <= each <= tight.size }

  spec opened = anchored(chart.witnesses, guesses, anchor, tight)
  claim fits(chart.witnesses, chart.identifications, opened)
  claim keeps(chart.witnesses, guesses, anchor, opened)
}

// Each sighting is where the anchored coast has it or where `limits` do, whichever is nearer home.
spec fn anchored_below(chart: Chart, guesses: [Int], anchor: Int, limits: [Int]) -> [Int] {
  opened = anchored(chart.witnesses, guesses, anchor, packed(chart.imagined.positions))
  range_list(0, min(opened.size, limits.size)).map(at => min(opened[at], limits[at]))
}

proof fn anchored_below_fits(chart: Chart, guesses: [Int], anchor: Int, limits: [Int]) {
  require has_room(chart.witnesses, guesses, anchor)
  require fits(chart.witnesses, chart.identifications, limits), is_within(guesses, limits)

  spec lowest = anchored_below(chart, guesses, anchor, limits)
  claim fits(chart.witnesses, chart.identifications, lowest) and is_within(lowest, limits)
  claim keeps(chart.witnesses, guesses, anchor, lowest)

  // Close up the imagined coast.
  packed_coast_fits(chart, chart.imagined.positions)

  // Then open it again at the anchor's sightings.
  anchored_coast_fits(chart, guesses, anchor, packed(chart.imagined.positions))
}
