// The player's work on the chart: declaring and undoing, and the words for what came of it.
import ./chart { Chart, Identification, Refusal, fits, is_chart_of }
import ./prose { labeled, paragraph }
import ./world { World }

pub type Desk {
  pub readonly chart: Chart,
  // The chart's identifications, grouped by the line that made them, so that it can be undone
  // whole.
  lines: List<List<Identification>> = [],
}

pub fn Desk.new(world: World) -> Desk {
  claim is_chart_of(world, result.chart) and result.chart.identifications.is_empty()

  Desk { chart: Chart.of(world) }
}

fn pair_text(world: World, first: Size, second: Size) -> Text {
  "{world.label(first)} and {world.label(second)}"
}

spec fn extends(chart: Chart, before: Chart, first: Size, others: [Size]) -> Bool {
  before.identifications.is_prefix_of(chart.identifications)
    and every at in before.identifications.size..chart.identifications.size {
      chart.identifications[at].first == first and others.has(chart.identifications[at].second)
    }
}

// Whether the chart and the line are both true of a coast with these positions.
spec fn allows(chart: Chart, first: Size, others: [Size], positions: [Int]) -> Bool {
  fits(chart.witnesses, chart.identifications, positions) and every other in others {
    first < positions.size and other < positions.size and positions[other] == positions[first]
  }
}

// Whether each pair is on the chart in its own right, so that only undoing it can take it off.
spec fn has_all(chart: Chart, first: Size, others: [Size]) -> Bool {
  every other in others { other == first or chart.has_declared(first, other) }
}

// Identifies the first sighting with each of the others. If one is refused, they all are.
pub fn Desk.declare(edit self, world: World, first: Size, others: [Size]) -> Text {
  spec before = old @chart
  claim @chart.witnesses == before.witnesses

  // Nothing is taken off the chart, and nothing is added that the line didn't say.
  claim extends(@chart, before, first, others)

  // The whole line is accepted if it could be true on some coast, and otherwise nothing changes.
  claim every positions: [Int] {
    if allows(before, first, others, positions) { has_all(@chart, first, others) }
  }

  claim has_all(@chart, first, others) or @chart.identifications == before.identifications

  var draft = @chart, text = ""
  for done, other in others {
    invariant has_all(draft, first, others[..done])

    pair = pair_text(world, first, other)
    draft.identify(first, other) catch refusal {
      match refusal {
        :out_of_order(trail) => {
          prove every positions: [Int] { not allows(before, first, others, positions) } by {
            if allows(before, first, others, positions) {
              chart.trails_keep_order(draft, trail, trail[0], trail[trail.size - 1], positions)
            }
          }

          return paragraph("Refused: {pair} can't be one place.") + reason(world, trail)
        }
        :already_same => text.add(paragraph("You already have {pair} as one place."))
      }

      continue
    }

    text.add(paragraph("Noted: {pair} are one place."))
  }

  added = draft.identifications[@chart.identifications.size..].list()
  if not added.is_empty() { @lines.push(added) }
  @chart = draft
  text
}

fn reason(world: World, trail: [Size]) -> Text {
  steps(world, trail)
    + "That would put one place both before and after the other. Nothing is changed.\n"
}

fn steps(world: World, trail: [Size]) -> Text {
  var text = ""
  for at in 1..trail.size {
    from = world.sightings[trail[at - 1]]
    to = world.sightings[trail[at]]
    step = match from.witness() {
      _ if from.witness() != to.witness() => "You say that {from.label()} is {to.label()}."
      :crew(crew) => "The {crew.ship} passed {from.label()} before {to.label()}."
      :log => "The log has {from.label()} before {to.label()}."
    }

    text.add(labeled("  - ", step))
  }

  text
}

spec fn is_named(pair: Identification, sightings: [Size]) -> Bool {
  if sightings.size == 1 {
    sightings.has(pair.first) or sightings.has(pair.second)
  } else {
    sightings.has(pair.first) and sightings.has(pair.second)
  }
}

// With no sightings, undoes the latest line that still stands. With one, undoes each identification
// that names it, and with more, each that's between two of them.
pub fn Desk.undo(edit self, world: World, sightings: [Size]) -> Text {
  claim @chart.witnesses == old @chart.witnesses
  claim every pair in @chart.identifications { (old @chart).identifications.has(pair) }
  claim if sightings.size > 0 {
    every pair in (old @chart).identifications {
      @chart.identifications.has(pair) == not is_named(pair, sightings)
    }
  }

  spec before = @chart.identifications
  pairs = @chart.identifications
  chosen: List<Identification> = match sightings {
    [] => copy (@lines.last() else return "There's nothing to undo.\n")
    [sighting] => pairs.filter(pair => pair.first == sighting or pair.second == sighting)
    else => pairs.filter(pair => sightings.has(pair.first) and sightings.has(pair.second))
  }

  if chosen.is_empty() {
    return "You've declared no such identification. For those you have, try: chart\n"
  }

  for pair in chosen {
    at = @chart.identifications.find(pair) else panic("what was chosen is on the chart, once each")
    _ = @chart.undo(at)
  }

  prove every each: Identification {
    @chart.identifications.count_of(each) == before.count_of(each) - chosen.count_of(each)
  }

  prove if sightings.size > 0 {
    every each in before {
      chosen.count_of(each) == if is_named(each, sightings) { before.count_of(each) } else { 0 }
    }
  }

  for edit line in @lines { line.retain(pair => not chosen.has(pair)) }
  @lines.retain(line => not line.is_empty())
  chosen.map(pair => undone_text(world, @chart, pair)).join("")
}

// The two were just now one place, so any trail that's left between them is all identifications.
fn undone_text(world: World, after: Chart, undone: Identification) -> Text {
  pair = pair_text(world, undone.first, undone.second)
  trail = after.trail(undone.first, undone.second)
  if trail.is_empty() { return paragraph("Undone: {pair} are apart again.") }
  paragraph("Undone: but {pair} are still one place, by what else you've declared.")
    + steps(world, trail)
}
