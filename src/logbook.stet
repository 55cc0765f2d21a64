// The log that all the captains share: which places are in it, and how it's printed.
import ./coast { home_port }
import ./guide { Entry, is_faithful }
import ./prose { paragraph }
import ./verdict { Verdict, judge }
import ./voyage { Event, Voyage, sail }
import ./world { World }

// The rows are the numbers of the log's sightings, nearest first.
pub type Logbook { pub readonly rows: List<Size> = [] }
  claim every later in 0..@rows.size {
    every earlier in 0..later { @rows[earlier] < @rows[later] }
  }

pub fn Logbook.new() -> Logbook { Logbook {} }

// Whether the ship met or feared a danger, or went ashore for water.
fn is_worth_logging(event: Event) -> Bool {
  match event {
    :warned(_) | :misled(_, _) | :unrecognized(_) | :unwarned(_) | :false_alarm(_) => true
    :watered(_) | :found_dry(_) => true
    :thirsted | :muddled(_, _) | :repeated(_, _) => false
  }
}

// The claims' own word for a place that a voyage logs.
spec fn was_seen(
  world: World,
  entries: [Entry],
  voyage: Voyage,
  verdict: Verdict,
  place: Int,
) -> Bool {
  (any each in voyage.happenings {
    each.place == place and each.event is not :thirsted | :muddled(_, _) | :repeated(_, _)
  })
    or (verdict is :corrected(found)
      and found.farthest_off is some(at)
      and entries.get(at) is some(entry)
      and entry.sightings.first() is some(sighting)
      and world.is_at(sighting, place))
}

fn places_seen(world: World, entries: [Entry], voyage: Voyage, verdict: Verdict) -> List<Size> {
  claim every place: Size {
    result.has(place) == was_seen(world, entries, voyage, verdict, place)
  }

  var seen = voyage.happenings.filter(each => is_worth_logging(each.event)).map(each => each.place)
  if verdict is :corrected(found) and found.farthest_off is some(at) {
    seen.push(entries[at].place(world))
  }

  seen
}

// Logs what a ship saw with these entries as its guide, and returns the rows that are new.
pub fn Logbook.record(
  edit self,
  world: World,
  entries: [Entry],
  voyage: Voyage,
  verdict: Verdict,
) -> List<Size> {
  // No row is ever lost, and the new ones are just those of the places that were seen.
  claim every at: Size { @rows.has(at) == ((old @rows).has(at) or result.has(at)) }
  claim every at in result { at < world.sightings.size }
  claim every at, told in world.sightings {
    result.has(at)
      == (told.witness() is :log
        and was_seen(world, entries, voyage, verdict, told.place)
        and not (old @rows).has(at))
  }

  seen = places_seen(world, entries, voyage, verdict)
  added = world.sighting_numbers().filter(at => {
    world.is_from_log(at) and seen.has(world.sightings[at].place) and not @rows.has(at)
  })

  @rows.extend(added)
  @rows.sort()
  added
}

// Nothing is logged beyond where a ship turned back.
pub proof fn logs_only_what_was_passed(world: World, known: [Size], entries: [Entry], place: Int) {
  require is_faithful(world, entries)

  claim if sail(world, entries) returns voyage
      and judge(world, known, entries, voyage) returns verdict {
    if was_seen(world, entries, voyage, verdict, place) { place <= voyage.reached(world) }
  }
}

pub fn Logbook.page(self, world: World) -> Text {
  if @rows.is_empty() { return "The log is empty. Try: send\n" }
  "The captains' log, in leagues from {home_port}:\n" + @rows.map(at => row(world, at)).join("")
}

pub fn row(world: World, at: Size) -> Text {
  place = world.place_of(at)
  "  {world.sightings[at].code().pad_end(6)}{place.kind.name.pad_end(10)}{place.mark.learned}\n"
}

pub fn announcement(world: World, added: [Size]) -> Text {
  codes = added.map(at => world.sightings[at].code())
  paragraph("New in the log: {codes.join(", ")}. Try: hear L")
}
