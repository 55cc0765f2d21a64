// `undo`: examples on coast 1, and then that it leaves every page as it was, on any coast.
// desk.tests compares drawn lines with a model.
import ./crews { Crew }
import ./reading { declared_in }
import ./sitting { Guess, Sitting, crew_sighting_count, replies }
import ./world

const a5_is_not_b1 = "Undone: Granny's Nose (A5) and Cape Punctual (B1) are apart again.\n"

// Returns the chart's list of pairs, after these lines.
fn standing(lines: Str) -> Text { declared_in(replies("chart", after: lines, voyages: 2)) }

test "undo takes back just what it's asked to" {
  one = "same A5 B1 F1"
  two = "same A14 B2"
  expect standing("{one}\n{two}") == "A5=B1, A5=F1, A14=B2"
  expect standing("{one}\n{two}\nundo") == "A5=B1, A5=F1"
  expect standing("{two}\n{one}\nundo") == "A14=B2"
  expect standing("{one}\n{two}\nundo B1 A5") == "A5=F1, A14=B2"
  expect standing("{one}\n{two}\nundo A5") == "A14=B2"
  expect standing("{one}\n{two}\nundo B1 F1") == "A5=B1, A5=F1, A14=B2"
  expect standing("{one}\n{two}\nundo B2\nundo") == "nothing yet"
  expect standing("{one}\n{two}\n{two}\nundo\nundo\nundo") == "nothing yet"
}

test "an identification that followed from others outlasts them, and is undone by itself" {
  // B1 and C2 really are one place, and A2 is another.
  expect standing("same A2 B1\nsame A2 C2\nsame B1 C2\nundo A2") == "B1=C2"
  expect standing("same A5 B1 C2\nsame A14 B2\nsame B1 C2\nundo") == "A5=B1, A5=C2, A14=B2"
}

test "an undo says so if other identifications still join the two" {
  expect replies("undo A5 B1", after: "same A5 B1 C2\nsame B1 C2") == """
    Undone: but Granny's Nose (A5) and Cape Punctual (B1) are still one place, by
    what else you've declared.
      - You say that Granny's Nose (A5) is Point Anstruther (C2).
      - You say that Point Anstruther (C2) is Cape Punctual (B1).

    """
  expect replies("undo B1", after: "same A5 B1 C2\nsame B1 C2").count("apart again") == 2
}

test "`undo` takes a place as it's printed, or twice over, for that one place" {
  var sitting = Sitting.new(1)
  _ = sitting.say("same A5 B1\nsame A2 C1")
  expect sitting.say("undo Granny's Nose (A5)") == a5_is_not_b1
  expect sitting.say("undo A2 A2")
    == "Undone: Donkey Nose (A2) and Point Pelham (C1) are apart again.\n"
  expect sitting.say("undo") == "There's nothing to undo.\n"
  _ = sitting.say("send\nsame A12 L84")
  expect sitting.say("undo League 84 (L84)")
    == "Undone: Kettle Beck (A12) and League 84 (L84) are apart again.\n"
  expect sitting.say("undo League 84 (L84)")
    == "You've declared no such identification. For those you have, try: chart\n"
}

test "an `undo` of several pairs is refused, and takes nothing back" {
  var sitting = Sitting.new(1)
  _ = sitting.say("send\nsame A5 B1\nsame A5 C2\nsame C2 D1")
  for line in ["undo A5=B1, C2=D1", "undo A5=B1 and C2=D1", "undo A5=C2, C2=D1"] {
    expect sitting.say(line) == "Give one pair at a time. Try: undo A3 B1\n"
  }

  expect sitting.say("chart").ends_with("Declared: A5=B1, A5=C2, C2=D1\n")
  expect sitting.say("undo A5=B1") == a5_is_not_b1
  expect sitting.say("undo")
    == "Undone: Point Anstruther (C2) and Broke Oar Head (D1) are apart again.\n"
}

test "an undo takes back what a join brought, and leaves what was asked or is still joined" {
  line = each("hear A", "hear B", "hear C", "guide", "send")
  expect replies(line, after: "same A5 B1\nundo", voyages: 2) == replies(line, voyages: 2)
  expect replies(line, after: "ask A about dangers\nsame A5 B1\nask B1\nundo", voyages: 2)
    == replies(line, after: "ask A about dangers\nask B1", voyages: 2)
  expect replies(line, after: "same A5 B1\nsame A5 C2\nundo A5 B1", voyages: 2)
    == replies(line, after: "same A5 C2", voyages: 2)
}

test "joining again after an undo doesn't repeat the answers, and the pages have them again" {
  var sitting = Sitting.new(1)
  _ = sitting.say("same A5 B1")
  joined = sitting.say("hear A\nhear B\nguide")
  _ = sitting.say("undo")
  expect sitting.say("same A5 B1")
    == "Noted: Granny's Nose (A5) and Cape Punctual (B1) are one place.\n"
  expect sitting.say("hear A\nhear B\nguide") == joined
}

test "an account loses a join's details at an undo, until I ask for them" {
  var sitting = Sitting.new(1)
  bare = sitting.say("hear B")
  detailed = replies("hear B", after: "ask B1")
  expect detailed.contains("1 day\n       cliffs of chalk; a natural arch\n  B2")
  _ = sitting.say("same A5 B1")
  expect sitting.say("hear B") == detailed
  expect sitting.say("undo\nhear B") == a5_is_not_b1 + bare
  expect sitting.say("same B1 A5\nhear B")
    == "Noted: Cape Punctual (B1) and Granny's Nose (A5) are one place.\n" + detailed
  expect sitting.say("ask B1") == replies("ask B1")
  _ = sitting.say("undo B1")
  expect sitting.say("hear B") == detailed
  expect sitting.say("send") == replies("send")
}

test "a list is tied by its first place, and what's left of each line is undone in turn" {
  var sitting = Sitting.new(1)
  _ = sitting.say("same A5 B1 C2")
  expect sitting.say("undo B1 C2\nsame B1 C2\nundo A5 B1\nundo A5\nundo\nundo") == """
    You've declared no such identification. For those you have, try: chart
    Noted: Cape Punctual (B1) and Point Anstruther (C2) are one place.
    Undone: but Granny's Nose (A5) and Cape Punctual (B1) are still one place, by
    what else you've declared.
      - You say that Granny's Nose (A5) is Point Anstruther (C2).
      - You say that Point Anstruther (C2) is Cape Punctual (B1).
    Undone: Granny's Nose (A5) and Point Anstruther (C2) are apart again.
    Undone: Cape Punctual (B1) and Point Anstruther (C2) are apart again.
    There's nothing to undo.

    """
}

fn every_page(edit sitting: Sitting) -> Text {
  sitting.say(Crew.all.map(crew => "hear {crew.letter}\n").join("") + "chart\nguide")
}

test "after an undo, every page is as if that identification had never been made" (
  seed: Int,
  guesses: List<Guess>,
  choice: u8,
) {
  var sitting = Sitting.guessed(seed, guesses)
  var standing_guesses = sitting.declared.map(((first, second)) => Guess { first, second })
  if standing_guesses.is_empty() { return }
  undone = standing_guesses.remove(Int(choice) % standing_guesses.size)
  sightings = copy sitting.truth.sightings
  _ = sitting.say("undo {sightings[undone.first].name} and {sightings[undone.second].name}")
  var without = Sitting.guessed(seed, standing_guesses)
  expect every_page(edit sitting) == every_page(edit without)
}

// Every crew tells of the cape, so none of these is refused, and many follow from the others.
test "that holds of the lines that were typed, however they overlap" (
  seed: Int,
  crews: List<(Crew, Crew)>,
  choice: u8,
) {
  if crews.is_empty() { return }
  real = world.generate(seed)
  capes = real.sightings.filter(each => each.place == real.coast.cape).map(each => each.code())
  pairs = crews.map(((a, b)) => [copy capes[Int(a)], copy capes[Int(b)]])
  undone = pairs[Int(choice) % pairs.size]
  var sitting = Sitting.guessed(seed, []), without = copy sitting
  for pair in pairs {
    _ = sitting.say("same {pair.join(" ")}")
    is_undone = if undone[0] == undone[1] {
      pair.has(undone[0])
    } else {
      pair.sorted() == undone.sorted()
    }

    if not is_undone { _ = without.say("same {pair.join(" ")}") }
  }

  _ = sitting.say("undo {undone.join(" ")}")
  expect every_page(edit sitting) == every_page(edit without)
}

test "the chart's list of pairs can't be typed back whole, and trying changes nothing" (
  seed: Int,
  guesses: List<Guess>,
) {
  var sitting = Sitting.guessed(seed, guesses)
  if sitting.declared.size < 2 { return }
  pairs = declared_in(sitting.say("chart"))
  pages = every_page(edit sitting)
  for verb in ["undo", "same"] {
    expect sitting.say("{verb} {pairs}") == "Give one pair at a time. Try: {verb} A3 B1\n"
    expect every_page(edit sitting) == pages
  }
}

test "after an undo with the log, the pages are as if that join had never been made" (seed: Int) {
  var sitting = Sitting.played(seed)
  joins = sitting.declared.filter(((a, b)) => sitting.logged.has(a) or sitting.logged.has(b))
  if joins.is_empty() { return }
  undone = joins[seed.floor_mod(joins.size)]

  // This game has the same notebook and log, and its chart is drawn afresh without the one join.
  var without = copy sitting
  while without.say("undo").starts_with("Undone") {}
  for (a, b) in sitting.declared.filter(pair => pair != undone) {
    _ = without.say("same {sitting.code(a)} {sitting.code(b)}")
  }

  _ = sitting.say("undo {sitting.code(undone.0)} {sitting.code(undone.1)}")
  expect sitting.say("chart") + sitting.say("guide") == without.say("chart") + without.say("guide")
}

test "once every join with the log is undone, the pages are those of a game that made none" (
  seed: Int,
  guesses: List<(u8, u8)>,
) {
  var sitting = Sitting.new(seed, voyages: 2)
  before = sitting.say("chart") + sitting.say("guide")
  rows = sitting.logged.map(at => sitting.code(at))
  for (sighting, row) in guesses {
    code = sitting.code(Int(sighting) % crew_sighting_count)
    _ = sitting.say("same {code} {rows[Int(row) % rows.size]}")
  }

  for row in rows { _ = sitting.say("undo {row}") }
  expect sitting.say("chart") + sitting.say("guide") == before
}
