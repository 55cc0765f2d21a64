// Rule 5, as the player reads it: the chart and the guide say what was told and decided, and no
// more.
import ./coast { Detail }
import ./crews { Crew }
import ./phrasebook { meanings }
import ./reading { after, items, unwrapped }
import ./sitting { Sitting, replies }

data ChartRow { leagues: Int, kind: Text, sightings: List<Size> }

// Reads the rows of `chart` or `reveal`, such as "35 headland Granny's Nose (A5) = …".
fn rows_of(sitting: Sitting, page: Str) -> List<ChartRow> {
  items(page, 4).filter_map(row => {
    words = row.words().list()
    ChartRow { leagues: try words[0].to_int(), kind: words[1], sightings: sitting.named_in(row) }
  })
}

fn kinds_of(sitting: Sitting, sightings: [Size]) -> List<Text> {
  Set.of(sightings.map(at => copy sitting.place(at).kind.name)).keys()
}

test "the chart has the places as they were declared, in every witness's order" (seed: Int) {
  var sitting = Sitting.played(seed)
  page = sitting.say("chart")
  rows = rows_of(sitting, page)
  expect rows.map(row => copy row.sightings).sorted() == sitting.groups().sorted()
  expect rows.is_sorted_by(row => row.leagues)
  for row in rows {
    expect row.kind == if kinds_of(sitting, row.sightings) is [only] { only } else { "?" }
  }

  printed = rows.flat_map(row => copy row.sightings)
  for crew in Crew.all {
    expect printed.filter(at => sitting.witness(at) == :crew(crew)).is_sorted()
  }

  expect printed.filter(at => sitting.logged.has(at)).is_sorted_by(at => sitting.place(at).leagues)

  pairs = sitting.declared.map(((a, b)) => "{sitting.code(a)}={sitting.code(b)}")
  expect items(page, 4).last()
    == "Declared: {if pairs.is_empty() { "nothing yet" } else { pairs.join(", ") }}"
}

test "the guide has the chart's places, each with all that was heard of it and no more" (
  seed: Int,
) {
  var sitting = Sitting.played(seed)
  chart_text = sitting.say("chart")
  rows = rows_of(sitting, chart_text)
  entries = items(sitting.say("guide"), 4)[1..]
  expect entries.size == rows.size
  for at, row in rows {
    kinds = kinds_of(sitting, row.sightings)
    kind = kinds.map(each => if each == "island" { "an island" } else { "a {each}" }).join(" or ")
    title = sitting.label(row.sightings[0])
    leagues = if row.sightings.first_where(sighting => sitting.logged.has(sighting))
        is some(logged) {
      expect row.leagues == sitting.place(logged).leagues
      "{row.leagues} leagues by the log"
    } else {
      "{row.leagues} leagues"
    }

    var rest = after(entries[at], "{at + 1}. At {leagues}, {title}, {kind}.")
    others = row.sightings[1..].filter(sighting => not sitting.logged.has(sighting))
    aliases = others.map(sighting => copy sitting.truth.sightings[sighting].name)
    if not aliases.is_empty() { rest = after(rest, " Others call it {listed(aliases)}.") }
    expect_directions(sitting, row.sightings, rest.split('.').map(part => copy part.trim()))
  }
}

// Returns how the sentence that gives this detail begins, or none if it goes without saying.
fn opening_words(detail: Detail) -> Text? {
  match detail {
    :shore(_) => "It shows "
    :landmark(_) => "Know it by "
    :life(_) => "Look for "
    :danger(some(_)) => "BEWARE of "
    :water(true) => "WATER may be had"
    :danger(none) | :water(false) => none
  }
}

fn expect_directions(sitting: Sitting, sightings: [Size], sentences: [Text]) {
  var rest = sentences, has_advice = false
  for topic in Topic.all {
    versions = Set.of(sightings.filter_map(at => sitting.heard(at, topic))).keys()
    if versions.any(detail => detail is :danger(some(_)) | :water(true)) { has_advice = true }
    if versions.size > 1 {
      reports = after(rest[0], "ACCOUNTS DIFFER: ").split_text("; ").list()
      expect reports.flat_map(report => meanings(report)) == versions
      for at, report in reports {
        expect sightings.any(sighting => {
          witness = if sitting.logged.has(sighting) { "log" } else { sitting.crew(sighting).ship }
          report.starts_with("the {witness} has ")
            and sitting.heard(sighting, topic) == versions[at]
        })
      }

      rest = rest[1..]
    } else if versions is [agreed] and opening_words(agreed) is some(start) {
      expect rest[0].starts_with(start) and meanings(rest[0]) == [agreed]
      rest = rest[1..]
    }
  }

  lacks_landmark = has_advice and sightings.all(at => sitting.heard(at, :landmark) is none)
  expect rest.join(".")
    == if lacks_landmark {
      "(No landmark is given, so a stranger won't know the place.)"
    } else {
      ""
    }
}

test "the chart's leagues come from the days and the identifications" {
  // The Marigold usually makes 7 leagues a day, the Petrel 42 and the Diligence 14. A5 is 5 days
  // out, B1 is 1 day and B2 is 2½, and C1 is 1¼ days and C2 is 3¼.
  var sitting = Sitting.new(1)
  expect leagues_of(edit sitting, ["A5", "B1", "B2", "C1", "C2"]) == [35, 42, 105, 18, 46]
  _ = sitting.say("same A5 B1 C2")
  expect leagues_of(edit sitting, ["A5", "B1", "B2", "C1", "C2"]) == [35, 35, 98, 13, 35]
}

test "a crew is reckoned from the log, even the first crew and even if it's wrongly joined" {
  // A5 is 5 days out, A10 is 9½, A12 is 11¾ and A13 is 12¾.
  var sitting = Sitting.new(1, voyages: 1)
  codes: List<Str> = ["A5", "A10", "A12", "A13", "B1"]
  expect leagues_of(edit sitting, codes) == [35, 67, 82, 89, 42]
  _ = sitting.say("same A12 L37")
  expect leagues_of(edit sitting, codes) == [16, 30, 37, 44, 42]
  _ = sitting.say("same B1 A5 L15")
  expect leagues_of(edit sitting, codes) == [15, 30, 37, 44, 15]
}

test "estimates give way to the log, and no farther than they must" {
  // The Marigold isn't tied to the log, but A5 is now before a place that's at 15 leagues.
  var sitting = Sitting.new(1, voyages: 1)
  _ = sitting.say("same A5 C2\nsame C3 L15")
  expect leagues_of(edit sitting, ["A1", "A2", "A5", "C3", "A6"]) == [7, 15, 15, 15, 42]
}

test "the log's leagues hold with all the crews' accounts strung end to end before it" {
  var sitting = Sitting.new(1, voyages: 2)
  for pair in ["A20 B1", "B3 C1", "C9 D1", "D7 E1", "E8 F1", "F5 G1", "G6 L15"] {
    expect sitting.say("same {pair}").starts_with("Noted")
  }

  entries = items(sitting.say("guide"), 4)
  expect entries[entries.size - 1].starts_with("52. At 15 leagues by the log, Oru Anqua (G6)")
}

fn leagues_of(edit sitting: Sitting, codes: [Str]) -> List<Int> {
  page = sitting.say("chart")
  rows = rows_of(sitting, page)
  codes.filter_map(code => {
    rows.first_where(row => row.sightings.any(at => sitting.code(at) == code))?.leagues
  })
}

test "giving up shows every real place, with the names that the crews in port gave it" (seed: Int) {
  var sitting = Sitting.played(seed)
  page = sitting.say("reveal")
  expect rows_of(sitting, page) == sitting.truth.coast.places.map(place => ChartRow {
    leagues: place.leagues,
    kind: place.kind.name,
    sightings: sitting.told_in_port().filter(at => sitting.place(at) == place),
  })
}

test "the guide joins one crew's warning to another's landmark" {
  expect unwrapped(replies("guide", after: "ask A5", voyages: 2))
    .contains("beforehand. (No landmark is given")
  expect unwrapped(replies("guide", after: "ask A5 B1\nsame A5 B1", voyages: 2)).contains(
    "At 35 leagues, Granny's Nose (A5), a headland. Others call it Cape Punctual. It shows rock "
      + "white as a gull. Know it by a natural arch. Look for bats, thick at dusk. BEWARE of sudden "
      + "squalls, and shorten sail beforehand."
  )
}

test "the guide shows where accounts differ" {
  expect unwrapped(replies("guide", after: "ask A5 B2\nsame A5 B2", voyages: 2)).contains(
    "ACCOUNTS DIFFER: the Marigold has rock white as a gull; the Petrel has a line of dunes."
  )
  expect replies("guide", after: "same A3 B1", voyages: 2).contains("an island or a headland")
}

test "the guide has nothing that wasn't asked, except of a joined place" {
  page = replies("guide", after: "same A5 B1", voyages: 2)
  expect page == replies("guide", after: "ask A5 B1\nsame A5 B1", voyages: 2)
  others = items(page, 4).filter(entry => not entry.contains("(A5)"))
  expect not others.join(" ").contains(each("BEWARE", "WATER", "Know it", "It shows"))
}

test "estimates that gave way to the log go back when the join is undone" {
  var sitting = Sitting.new(1, voyages: 1)
  _ = sitting.say("same A5 C2\nsame C3 L15")
  expect sitting.say("chart").starts_with("""
    Your chart, by your own reckoning of the leagues from Harrowmouth:
        7  river     Cobbler's Beck (A1)
       13  headland  Point Pelham (C1)
       15  headland  Donkey Nose (A2)
       15  island    Nettle Lump (A3)
       15  bay       Herring Hole (A4)
       15  headland  Granny's Nose (A5) = Point Anstruther (C2)
       15  headland  Point Melville (C3) = League 15 (L15)
       22  bay       Hardwick Bay (C4)
       42  river     Porridge Beck (A6)

    """)
  expect sitting.say("undo L15")
    == "Undone: Point Melville (C3) and League 15 (L15) are apart again.\n"
  expect sitting.say("chart").starts_with("""
    Your chart, by your own reckoning of the leagues from Harrowmouth:
        7  river     Cobbler's Beck (A1)
       13  headland  Point Pelham (C1)
       16  headland  Donkey Nose (A2)
       21  island    Nettle Lump (A3)
       28  bay       Herring Hole (A4)
       35  headland  Granny's Nose (A5) = Point Anstruther (C2)
       42  river     Porridge Beck (A6)

    """)
  expect sitting.say("chart") == replies("chart", after: "same A5 C2", voyages: 1)
}

test "giving up leaves out the log, and has no name for a place that no crew in port told of" {
  expect replies("reveal", after: "send\nsame A2 L12", coast: 5) == """
    The coast as it really is, in leagues from Harrowmouth:
        7  headland  Thimble Nose (A1) = Cape Wager (B1) = Point Hardwick (C1)
       12  island    Widow's Lump (A2) = Melville Island (C2)
       20  bay       Crumpet Hole (A3) = Talbot Bay (C3)
       26  river     Bucket Beck (A4)
       34  bay       Herring Hole (A5)
       41  island    Whelk Lump (A6) = No Luck Holm (D1)
       48  headland  Sprat Nose (A7)
       57  river     Cobbler's Beck (A8)
       62  headland  Porridge Nose (A9)
       68  island    Parson's Lump (A10) = Cavendish Island (C4) = Last Biscuit
                     Holm (D2)
       72  bay       Turnip Hole (A11) = Judge's Pocket (E1)
       80  river     Granny's Beck (A12) = River Anstruther (C5) = Jailer's Tap
                     (E2)
       89  island    Nettle Lump (A13) = Dead Calf Holm (D3)
       93  bay       Squire's Pocket (E3)
       97  river     Dumpling Beck (A14)
      102  headland  Bodkin Nose (A15) = Cape Premium (B2) = Point Grenville (C6)
                     = Wet Powder Head (D4) = Duchess's Elbow (E4)
      108  island    Tinker's Lump (A16) = Stove Boat Holm (D5)
      116  river     Donkey Beck (A17) = River Lennox (C7) = Mayor's Tap (E5)
      124  bay       Kettle Hole (A18) = Wyndham Bay (C8) = Sergeant's Pocket (E6)
      129  headland  Lazy Nose (A19)
      137  island    Pudding Lump (A20) = Cold Supper Holm (D6)
      146  river     (nameless)
      150  headland  Cape Dispatch (B3) = Point Carteret (C9) = Mutiny Head (D7) =
                     Bishop's Elbow (E7)
      155  bay       Hangman's Pocket (E8)

    """
}
