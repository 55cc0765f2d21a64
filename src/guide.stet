// The sailing guide: one entry for each place that the player believes in, in sailing order.
import ./chart { Chart, fits, is_chart_of }
import ./coast { Danger, Detail, Kind, Topic, parts_per_league }
import ./notebook { Answers }
import ./reckoning
import ./world { World }

// One answer that the player was given.
pub data Note { sighting: Size, topic: Topic, detail: Detail }

pub data Entry { leagues: Int, sightings: List<Size>, notes: List<Note> }

// Whatever the entries say of a sighting is true of the place that it was really about.
pub spec fn is_faithful(world: World, entries: [Entry]) -> Bool {
  every entry in entries {
    (every at in entry.sightings { at < world.sightings.size }) and every note in entry.notes {
      entry.sightings.has(note.sighting) and world.is_true(note.sighting, note.topic, note.detail)
    }
  }
}

// An entry with a logged place is at exactly its leagues, however wrongly it's joined.
spec fn has_logged_leagues(world: World, entry: Entry) -> Bool {
  every at in entry.sightings {
    if world.sightings.get(at) is some(told) and told.witness() is :log {
      entry.leagues == world.coast.places[told.place].leagues
    }
  }
}

// A logged place stays out until it's joined. That can only be to a crew's, since two places in one
// account are never the same.
fn is_listed(world: World, chart: Chart, sighting: Size) -> Bool {
  claim result
    == (world.sightings[sighting].witness() is :crew(_)
      or any pair in chart.identifications { pair.first == sighting or pair.second == sighting })

  not world.is_from_log(sighting) or chart.is_joined(sighting)
}

// The `known` sightings are those of the crews in port, and then the log's.
pub fn compose(world: World, chart: Chart, answers: Answers, known: [Size]) -> List<Entry> {
  require world.sightings.size == chart.witnesses.size
  require every at in known { at < world.sightings.size }

  claim follows_chart(
    chart,
    known.filter(at => is_listed(world, chart, at)),
    result.map(entry => entry.sightings),
  )
  claim every entry in result { are_notes_on(world, answers, entry.sightings, entry.notes) }
  claim is_faithful(world, result)
  claim if is_chart_of(world, chart) {
    every entry in result { has_logged_leagues(world, entry) }
  }

  positions = reckoning.positions(world, chart)
  groups = groups_in_order(chart, positions, known.filter(at => is_listed(world, chart, at)))
  var entries = List<Entry>()
  for at, sightings in groups {
    invariant entries.map(entry => entry.sightings) == groups[..at]

    leagues = (positions[sightings[0]] + parts_per_league / 2) / parts_per_league
    entries.push(Entry { leagues, sightings, notes: notes_on(world, answers, sightings) })
  }

  entries
}

// The groups hold the known sightings and no others. Two sightings are together if the player
// declared so, and only if that follows from what was declared. Every witness's order is kept.
pub spec fn follows_chart(chart: Chart, known: [Size], groups: [List<Size>]) -> Bool {
  (every at in known {
    any group in groups { group.has(at) }
  })
    and (every group in groups {
      group.size > 0 and every at in group { known.has(at) }
    })
    and (every group in groups {
      every pair in chart.identifications {
        if known.has(pair.first) and known.has(pair.second) {
          group.has(pair.first) == group.has(pair.second)
        }
      }
    })
    and (every group in groups {
      every a in group {
        every b in group { chart.must_be_same(a, b) }
      }
    })
    and every i, first in groups {
      every j, second in groups {
        every a in first {
          every b in second {
            (if a == b { i == j }) and if chart.is_told_before(a, b) { i < j }
          }
        }
      }
    }
}

fn groups_in_order(chart: Chart, positions: [Int], known: [Size]) -> List<List<Size>> {
  proved require every at in known { at < chart.witnesses.size }
  proved require fits(chart.witnesses, chart.identifications, positions)

  claim follows_chart(chart, known, result)
  claim every group in result {
    every at in group { positions[at] == positions[group[0]] }
  }

  leaders = chart.leaders()
  by_leader = known.group_by(at => leaders[at])
  var groups = by_leader.values()
  prove every group in groups {
    every at in group { known.has(at) and leaders[at] == leaders[group[0]] }
  }

  prove every group in groups {
    every at in known {
      if leaders[at] == leaders[group[0]] { group.has(at) }
    }
  }

  prove every at in known {
    any group in groups { group.has(at) }
  }

  groups.sort_by_int(group => positions[group[0]])

  // The positions fit the chart, so sorting by them keeps every crew's order.
  prove every j in 0..groups.size {
    every i in 0..j { positions[groups[i][0]] <= positions[groups[j][0]] }
  }

  prove every group in groups {
    every at in group { positions[at] == positions[group[0]] }
  }

  groups
}

// The notes are the answers that the player was given about these sightings: all of them, and no
// more.
pub spec fn are_notes_on(world: World, answers: Answers, sightings: [Size], notes: [Note]) -> Bool {
  (every note in notes {
    sightings.has(note.sighting)
      and answers.was_told(world, note.sighting, note.topic)
      and world.is_true(note.sighting, note.topic, note.detail)
  })
    and every at in sightings {
      every topic: Topic {
        if answers.was_told(world, at, topic) {
          any note in notes { note.sighting == at and note.topic == topic }
        }
      }
    }
}

fn notes_on(world: World, answers: Answers, sightings: [Size]) -> List<Note> {
  claim are_notes_on(world, answers, sightings, result)

  var notes = List<Note>()
  for sighting in sightings {
    for topic in Topic.all {
      if answers.detail(world, sighting, topic) is some(detail) {
        notes.push(Note { sighting, topic, detail })
      }
    }
  }

  notes
}

// An entry goes by the name from the first of its crews to come home.
pub fn Entry.title(self, world: World) -> Text { world.label(@sightings[0]) }

// The real place that the entry is named for.
pub fn Entry.place(self, world: World) -> Size { world.sightings[@sightings[0]].place }

pub fn Entry.real_leagues(self, world: World) -> Int { world.coast.places[@place(world)].leagues }

// An entry has several kinds if the player has joined, say, a bay to an island.
pub fn Entry.kinds(self, world: World) -> List<Kind> {
  claim every kind: Kind {
    result.has(kind) == any at in @sightings { world.is_of_kind(at, kind) }
  }

  var found = List<Kind>()
  for at in @sightings { found.push_unique(world.place_of(at).kind) }
  found
}

pub data Warning { danger: Danger, sighting: Size }

pub spec fn Note.gives(self, warning: Warning) -> Bool {
  @sighting == warning.sighting and @detail is :danger(some(danger)) and danger == warning.danger
}

pub spec fn Entry.gives(self, warning: Warning) -> Bool {
  any note in @notes { note.gives(warning) }
}

pub fn Entry.warnings(self) -> List<Warning> {
  claim every warning: Warning { result.has(warning) == @gives(warning) }

  @notes.filter_map(note => {
    if note.detail is :danger(some(danger)) {
      Warning { danger, sighting: note.sighting }
    } else {
      none
    }
  })
}

// Returns a sighting by which the entry promises water.
pub fn Entry.spring(self) -> Size? {
  claim (result is not none) == any note in @notes { note.detail is :water(true) }
  claim if result is some(at) {
    any note in @notes { note.sighting == at and note.detail is :water(true) }
  }

  @notes.first_where(note => note.detail is :water(true))?.sighting
}
