// The player's work on the chart: declaring and undoing, and the words for what came of it.
import ./chart { Chart, Identification, Refusal }
import ./prose { labeled, paragraph }
import ./world { World }

pub type Desk {
  pub readonly chart: Chart,
  // The chart's identifications, grouped by the line that made them, so that it can be undone
  // whole.
  lines: List<List<Identification>> = [],
}

pub fn Desk.new(world: World) -> Desk {
  Desk { chart: Chart.new(world.sightings.map(sighting => Int(sighting.crew))) }
}

fn pair_text(world: World, first: Size, second: Size) -> Text {
  "{world.label(first)} and {world.label(second)}"
}

// Identifies the first place with each of the others. If one is refused, they all are.
pub fn Desk.declare(edit self, world: World, first: Size, others: [Size]) -> Text {
  var draft = @chart, text = ""
  for other in others {
    pair = pair_text(world, first, other)
    draft.identify(first, other) catch refusal {
      match refusal {
        :out_of_order(trail) =>
          return paragraph("Refused: {pair} can't be one place.") + reason(world, trail)
        :already_same => text.add(paragraph("You already have {pair} as one place."))
      }

      continue
    }

    text.add(paragraph("Noted: {pair} are one place."))
  }

  added = draft.identifications[@chart.identifications.size..].list()
  if not added.is_empty() { @lines.push(added) }
  @chart = draft
  text
}

fn reason(world: World, trail: [Size]) -> Text {
  var text = ""
  for at in 1..trail.size {
    from = world.sightings[trail[at - 1]]
    to = world.sightings[trail[at]]
    step = if from.crew == to.crew {
      "The {from.crew.ship} passed {from.label()} before {to.label()}."
    } else {
      "You say that {from.label()} is {to.label()}."
    }

    text.add(labeled("  - ", step))
  }

  text + "That would put one place both before and after the other. Nothing is changed.\n"
}

// With no places, undoes the latest line that still stands. With one, undoes each identification
// that names it, and with more, each that's between two of them.
pub fn Desk.undo(edit self, world: World, places: [Size]) -> Text {
  pairs = @chart.identifications
  chosen: List<Identification> = match places {
    [] => copy (@lines.last() else return "There's nothing to undo.\n")
    [place] => pairs.filter(pair => pair.first == place or pair.second == place)
    else => pairs.filter(pair => places.has(pair.first) and places.has(pair.second))
  }

  if chosen.is_empty() {
    return "You've declared no such identification. For those you have, try: chart\n"
  }

  var text = ""
  for pair in chosen {
    at = @chart.identifications.find(pair) else panic("what was chosen is on the chart, once each")
    undone = @chart.undo(at)
    text.add(paragraph("Undone: {pair_text(world, undone.first, undone.second)} are apart again."))
  }

  for edit line in @lines { line.retain(pair => not chosen.has(pair)) }
  @lines.retain(line => not line.is_empty())
  text
}
