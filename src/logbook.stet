// The log that all the captains share: which places are in it, and how it's printed.
import ./coast { home_port }
import ./guide { Entry }
import ./prose { paragraph }
import ./verdict { Verdict }
import ./voyage { Event, Voyage }
import ./world { World }

// The rows are the numbers of the log's sightings, nearest first.
pub type Logbook { pub readonly rows: List<Size> = [] }

pub fn Logbook.new() -> Logbook { Logbook {} }

// Whether the ship met or feared a danger, or went ashore for water.
fn is_worth_logging(event: Event) -> Bool {
  match event {
    :warned(_) | :misled(_, _) | :unrecognized(_) | :unwarned(_) | :false_alarm(_) => true
    :watered(_) | :found_dry(_) => true
    :thirsted | :muddled(_, _) | :repeated(_, _) => false
  }
}

// Logs what a ship saw with these entries as its guide, and returns the rows that are new.
pub fn Logbook.record(
  edit self,
  world: World,
  entries: [Entry],
  voyage: Voyage,
  verdict: Verdict,
) -> List<Size> {
  var seen = voyage.log.filter(each => is_worth_logging(each.event)).map(each => each.place)
  if verdict is :corrected(found) and found.farthest_off is some(at) {
    seen.push(entries[at].place(world))
  }

  added = world.stories().filter(at => {
    world.is_from_log(at) and seen.has(world.sightings[at].place) and not @rows.has(at)
  })

  @rows.extend(added)
  @rows.sort()
  added
}

pub fn Logbook.page(self, world: World) -> Text {
  if @rows.is_empty() { return "The log is empty. Try: send\n" }
  "The captains' log, in leagues from {home_port}:\n" + @rows.map(at => row(world, at)).join("")
}

pub fn row(world: World, at: Size) -> Text {
  place = world.place_of(at)
  "  {world.sightings[at].code().pad_end(6)}{place.kind.name.pad_end(10)}{place.mark.learned}\n"
}

pub fn announcement(world: World, added: [Size]) -> Text {
  codes = added.map(at => world.sightings[at].code())
  paragraph("New in the log: {codes.join(", ")}. Try: hear L")
}
