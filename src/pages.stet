// The guide in print: in brief for the mapmaker, and in full for a captain.
import ./chart { Chart }
import ./coast { Topic, far_port, home_port }
import ./guide { Entry, Note }
import ./prose { labeled, listed }
import ./world { World }

pub fn chart_page(world: World, chart: Chart, entries: [Entry]) -> Text {
  var text = "Your chart, by your own reckoning of the leagues from {home_port}:\n"
  for entry in entries {
    kind = if entry.kinds(world) is [only] { only.name } else { "?" }
    names = entry.sightings.map(at => world.label(at)).join(" = ")
    text.add(row(entry.leagues, kind, names))
  }

  declared = chart.identifications.map(pair => {
    "{world.sightings[pair.first].code()}={world.sightings[pair.second].code()}"
  })

  text
    + labeled("Declared: ", if declared.is_empty() { "nothing yet" } else { declared.join(", ") })
}

pub fn guide_page(world: World, entries: [Entry]) -> Text {
  var text = "DIRECTIONS FOR SAILING FROM {home_port.upper_ascii()} TO {far_port.upper_ascii()}\n"
  for at, entry in entries {
    text.add(labeled("{"{at + 1}".pad_start(3)}. ", directions(world, entry)))
  }

  text
}

// The answer to the puzzle, with the names that the crews in port gave.
pub fn true_coast_page(world: World, told_in_port: [Size]) -> Text {
  var text = "The coast as it really is, in leagues from {home_port}:\n"
  for at, place in world.coast.places {
    names =
      told_in_port.filter(each => world.sightings[each].place == at).map(each => world.label(each))
    text.add(
      row(
        place.leagues,
        place.kind.name,
        if names.is_empty() { "(nameless)" } else { names.join(" = ") },
      )
    )
  }

  text
}

fn row(leagues: Int, kind: Str, names: Str) -> Text {
  labeled("{"{leagues}".pad_start(5)}  {kind.pad_end(10)}", names)
}

fn directions(world: World, entry: Entry) -> Text {
  kind = entry.kinds(world).map(each => each.with_article()).join(" or ")
  source = if entry.sightings.any(at => world.is_from_log(at)) { " by the log" } else { "" }
  var sentences: List<Text> = ["At {entry.leagues} leagues{source}, {entry.title(world)}, {kind}."]
  others = entry.sightings[1..].filter(at => not world.is_from_log(at))
  aliases = others.map(at => copy world.sightings[at].name)
  if not aliases.is_empty() { sentences.push("Others call it {listed(aliases)}.") }
  for topic in Topic.all {
    var versions = List<Note>()
    for note in entry.notes {
      if note.topic == topic and versions.all(seen => seen.detail != note.detail) {
        versions.push(note)
      }
    }

    match versions {
      [] => {}
      [agreed] => if advice(world, agreed) is some(sentence) { sentences.push(sentence) }
      else => sentences.push(dispute(world, versions))
    }
  }

  has_advice = entry.spring() is not none or not entry.warnings().is_empty()
  if has_advice and entry.notes.all(note => note.topic != :landmark) {
    sentences.push("(No landmark is given, so a stranger won't know the place.)")
  }

  sentences.join(" ")
}

fn advice(world: World, note: Note) -> Text? {
  words = world.sightings[note.sighting].witness().describe(note.detail)
  match note.detail {
    :shore(_) => "It shows {words}."
    :landmark(_) => "Know it by {words}."
    :life(_) => "Look for {words}."
    :danger(some(danger)) => "BEWARE of {danger.what}, and {danger.remedy}."
    :water(true) => "WATER may be had here."
    :danger(none) | :water(false) => none
  }
}

fn dispute(world: World, versions: [Note]) -> Text {
  reports = versions.map(note => {
    witness = world.sightings[note.sighting].witness()
    "the {witness.title()} has {witness.describe(note.detail)}"
  })

  "ACCOUNTS DIFFER: {reports.join("; ")}."
}
