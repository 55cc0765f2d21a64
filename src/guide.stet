// The sailing guide: one entry for each place that the player believes in, in sailing order.
import ./chart { Chart }
import ./coast { Danger, Detail, Topic }
import ./notebook { Notebook }
import ./reckoning { parts_per_league }
import ./world { World }

// One answer that the player was given.
pub data Note { sighting: Size, topic: Topic, detail: Detail }

pub data Entry { leagues: Int, sightings: List<Size>, notes: List<Note> }

// The guide covers the first `known` sightings, which are those of the crews in port.
pub fn compose(world: World, chart: Chart, notebook: Notebook, known: Size) -> List<Entry> {
  leaders = chart.leaders()
  positions = reckoning.positions(world, chart)
  in_order = List.filled_by(known, at => Size(at)).sorted_by(at => positions[at])
  var entries = List<Entry>()
  for leader, sightings in in_order.group_by(at => leaders[at]) {
    leagues = (positions[leader] + parts_per_league / 2) / parts_per_league
    notes = sightings.flat_map(at => notes_on(world, notebook, at))
    entries.push(Entry { leagues, sightings, notes })
  }

  entries
}

fn notes_on(world: World, notebook: Notebook, sighting: Size) -> List<Note> {
  Topic.all.filter_map(topic => Note {
    sighting,
    topic,
    detail: try notebook.detail(world, sighting, topic),
  })
}

// An entry goes by the name from the first of its crews to come home.
pub fn Entry.title(self, world: World) -> Text { world.label(@sightings[0]) }

pub data Warning { danger: Danger, sighting: Size }

pub fn Entry.warnings(self) -> List<Warning> {
  @notes.filter_map(note => {
    if note.detail is :danger(some(danger)) {
      Warning { danger, sighting: note.sighting }
    } else {
      none
    }
  })
}

// Returns a sighting by which the entry promises water.
pub fn Entry.spring(self) -> Size? {
  @notes.first_where(note => note.detail is :water(true))?.sighting
}
