import ./reading { declared_in, items, unwrapped }
import ./sitting { Guess, Sitting, replies }

test "crews describe one place in their own words" {
  expect replies("ask A5 B1") == """
    Granny's Nose (A5), headland, 5 days out in the Marigold:
      "We found rock white as a gull; bats, thick at dusk; sudden squalls, so
      shorten sail beforehand; no water."
    Cape Punctual (B1), headland, 1 day out in the Petrel:
      "We found cliffs of chalk; a natural arch."

    """
}

test "an account shows only the details that were asked for" {
  expect not replies("hear B").contains("chalk")
  account = replies("hear B", after: "ask B about shores")
  expect account.contains("chalk") and not account.contains("natural arch")
}

test "a crew can't be made to tell what it didn't notice" {
  expect replies("ask B about dangers")
    == "The Petrel can't say: \"At fourteen knots? I think not.\"\n"
  expect replies("hear B", after: "ask B about dangers") == replies("hear B")
}

test "a crossing is refused with the reason" {
  expect replies("same Pudding Nose and Cape Punctual", after: "same A5 B2") == """
    Refused: Pudding Nose (A10) and Cape Punctual (B1) can't be one place.
      - The Petrel passed Cape Punctual (B1) before Cape Wager (B2).
      - You say that Cape Wager (B2) is Granny's Nose (A5).
      - The Marigold passed Granny's Nose (A5) before Pudding Nose (A10).
    That would put one place both before and after the other. Nothing is changed.

    """
}

test "a line with one refusal in it changes nothing" {
  expect standing("same A5 B1 F1 A6") == "nothing yet"
  expect replies("undo", after: "same A5 B1 F1 A6", voyages: 2) == "There's nothing to undo.\n"
}

test "a repeat is pointed out, and the rest of its line counts" {
  expect replies("same B1 A5 F1", after: "same A5 B1", voyages: 2)
    == """
      You already have Cape Punctual (B1) and Granny's Nose (A5) as one place.
      Noted: Cape Punctual (B1) and Saint Brannock's Brow (F1) are one place.

      """
      + replies("ask F1", voyages: 2)
}

// Returns the chart's list of pairs, after these lines.
fn standing(lines: Str) -> Text { declared_in(replies("chart", after: lines, voyages: 2)) }

test "undo takes back just what it's asked to" {
  one = "same A5 B1 F1"
  two = "same A14 B2"
  expect standing("{one}\n{two}") == "A5=B1, A5=F1, A14=B2"
  expect standing("{one}\n{two}\nundo") == "A5=B1, A5=F1"
  expect standing("{two}\n{one}\nundo") == "A14=B2"
  expect standing("{one}\n{two}\nundo B1 A5") == "A5=F1, A14=B2"
  expect standing("{one}\n{two}\nundo A5") == "A14=B2"
  expect standing("{one}\n{two}\nundo B1 F1") == "A5=B1, A5=F1, A14=B2"
  expect standing("{one}\n{two}\nundo B2\nundo") == "nothing yet"
  expect standing("{one}\n{two}\n{two}\nundo\nundo\nundo") == "nothing yet"
}

test "an identification that followed from others outlasts them, and is undone by itself" {
  // B1 and C2 really are one place, and A2 is another.
  expect standing("same A2 B1\nsame A2 C2\nsame B1 C2\nundo A2") == "B1=C2"
  expect standing("same A5 B1 C2\nsame A14 B2\nsame B1 C2\nundo") == "A5=B1, A5=C2, A14=B2"
}

test "an undo says so if other identifications still join the two" {
  expect replies("undo A5 B1", after: "same A5 B1 C2\nsame B1 C2") == """
    Undone: but Granny's Nose (A5) and Cape Punctual (B1) are still one place, by
    what else you've declared.
      - You say that Granny's Nose (A5) is Point Anstruther (C2).
      - You say that Point Anstruther (C2) is Cape Punctual (B1).

    """
  expect replies("undo B1", after: "same A5 B1 C2\nsame B1 C2").count("apart again") == 2
}

test "the guide joins one crew's warning to another's landmark" {
  expect unwrapped(replies("guide", after: "ask A5", voyages: 2))
    .contains("beforehand. (No landmark is given")
  expect unwrapped(replies("guide", after: "ask A5 B1\nsame A5 B1", voyages: 2)).contains(
    "At 35 leagues, Granny's Nose (A5), a headland. Others call it Cape Punctual. It shows rock "
      + "white as a gull. Know it by a natural arch. Look for bats, thick at dusk. BEWARE of sudden "
      + "squalls, and shorten sail beforehand."
  )
}

test "the guide has nothing that wasn't asked, except of a joined place" {
  page = replies("guide", after: "same A5 B1", voyages: 2)
  expect page == replies("guide", after: "ask A5 B1\nsame A5 B1", voyages: 2)
  others = items(page, 4).filter(entry => not entry.contains("(A5)"))
  expect not others.join(" ").contains(each("BEWARE", "WATER", "Know it", "It shows"))
}

test "the accounts and the captains have all that's known of a joined place" {
  line = each("hear A", "hear B", "send")
  expect replies(line, after: "same A5 B1", voyages: 2)
    == replies(line, after: "ask A5 B1\nsame A5 B1", voyages: 2)
}

test "an undo takes back what a join brought, and leaves what was asked or is still joined" {
  line = each("hear A", "hear B", "hear C", "guide", "send")
  expect replies(line, after: "same A5 B1\nundo", voyages: 2) == replies(line, voyages: 2)
  expect replies(line, after: "ask A about dangers\nsame A5 B1\nask B1\nundo", voyages: 2)
    == replies(line, after: "ask A about dangers\nask B1", voyages: 2)
  expect replies(line, after: "same A5 B1\nsame A5 C2\nundo A5 B1", voyages: 2)
    == replies(line, after: "same A5 C2", voyages: 2)
}

test "the guide shows where accounts differ" {
  expect unwrapped(replies("guide", after: "ask A5 B2\nsame A5 B2", voyages: 2)).contains(
    "ACCOUNTS DIFFER: the Marigold has rock white as a gull; the Petrel has a line of dunes."
  )
  expect replies("guide", after: "same A3 B1", voyages: 2).contains("an island or a headland")
}

fn every_page(edit sitting: Sitting) -> Text {
  sitting.say(Crew.all.map(crew => "hear {crew.letter}\n").join("") + "chart\nguide")
}

test "whatever is declared, the guide has each story once, in its crew's order" (
  seed: Int,
  guesses: List<Guess>,
) {
  game = Sitting.guessed(seed, guesses).game
  entries = game.entries()
  printed = entries.flat_map(entry => copy entry.sightings)
  for crew in Crew.all {
    expect printed.filter(at => game.world.sightings[at].witness == :crew(crew))
      == game.world.told_by(crew)
  }

  expect entries.is_sorted_by(entry => entry.leagues)
  pairs = game.desk.chart.identifications
  var places = List.filled_by(printed.size, at => at)
  for pair in pairs {
    (kept, dropped) = (places[pair.first], places[pair.second])
    places = places.map(place => if place == dropped { kept } else { place })
  }

  expect entries.size == Set.of(places).size
  for pair in pairs {
    expect entries.any(
      entry => entry.sightings.has(pair.first) and entry.sightings.has(pair.second)
    )
  }
}

test "after an undo, every page is as if that identification had never been made" (
  seed: Int,
  guesses: List<Guess>,
  choice: u8,
) {
  var sitting = Sitting.guessed(seed, guesses)
  var standing_guesses = sitting.declared.map(((first, second)) => Guess { first, second })
  if standing_guesses.is_empty() { return }
  undone = standing_guesses.remove(Int(choice) % standing_guesses.size)
  sightings = copy sitting.truth.sightings
  _ = sitting.say("undo {sightings[undone.first].name} and {sightings[undone.second].name}")
  var without = Sitting.guessed(seed, standing_guesses)
  expect every_page(edit sitting) == every_page(edit without)
}

// Every crew tells of the cape, so none of these is refused, and many follow from the others.
test "that holds of the lines that were typed, however they overlap" (
  seed: Int,
  crews: List<(Crew, Crew)>,
  choice: u8,
) {
  if crews.is_empty() { return }
  real = world.generate(seed)
  capes = real.sightings.filter(each => each.place == real.coast.cape).map(each => each.code())
  pairs = crews.map(((a, b)) => [copy capes[Int(a)], copy capes[Int(b)]])
  undone = pairs[Int(choice) % pairs.size]
  var sitting = Sitting.guessed(seed, []), without = copy sitting
  for pair in pairs {
    _ = sitting.say("same {pair.join(" ")}")
    is_undone = if undone[0] == undone[1] {
      pair.has(undone[0])
    } else {
      pair.sorted() == undone.sorted()
    }

    if not is_undone { _ = without.say("same {pair.join(" ")}") }
  }

  _ = sitting.say("undo {undone.join(" ")}")
  expect every_page(edit sitting) == every_page(edit without)
}

test "the chart's list of pairs can't be typed back whole, and trying changes nothing" (
  seed: Int,
  guesses: List<Guess>,
) {
  var sitting = Sitting.guessed(seed, guesses)
  if sitting.declared.size < 2 { return }
  pairs = declared_in(sitting.say("chart"))
  pages = every_page(edit sitting)
  for verb in ["undo", "same"] {
    expect sitting.say("{verb} {pairs}") == "Give one pair at a time. Try: {verb} A3 B1\n"
    expect every_page(edit sitting) == pages
  }
}

test "the letters tell of good advice, bad advice and none" {
  lines = "ask A5 B1 A10 B2\nsame A5 B1\nsame A10 B2"
  sent = unwrapped(replies("send", after: lines, voyages: 2))
  expect sent.contains(
    each(
      "At a headland with an ancient stone circle, 15 leagues out, a tide race spun us",
      "At Granny's Nose (A5) we had two reefs in",
      "We are turning back.",
    )
  )
}

test "the letters can be read again, and don't change with the chart" {
  expect replies("letters") == "No captain has sailed yet. Try: send\n"
  expect replies("send", voyages: 2)
    .contains(replies("letters", after: "send\nask A5 B1\nsame A5 B1", voyages: 2))
}

test "a crew that's at sea can't be heard, asked or named, and isn't in the guide" {
  var sitting = Sitting.new(1)
  expect sitting.say(each("hear D", "ask D about water")) == "The Grampus is still at sea.\n"
  expect sitting.say(each("ask D1", "same A5 D1")).starts_with("No crew in port has told of \"d1\"")
  expect not sitting.say(each("chart", "guide", "send")).contains("(D1)")
}

test "a crew answers a question about a place only once it's home" {
  var sitting = Sitting.new(1)
  for line in ["ask D about A5", "ask the Grampus about D1", "ask D about love"] {
    expect sitting.say(line) == "The Grampus is still at sea.\n"
  }

  expect sitting.say("ask F about Cape Wager") == "The Patience is still at sea.\n"
  expect unwrapped(sitting.say("ask D about"))
    == "Ask about a place, or ask a crew about a topic. Try: ask B1, or ask A about dangers"
  expect sitting.say("ask D1").starts_with("No crew in port has told of \"d1\"")
  expect sitting.say("ask B about A5") == "Nobody on the Petrel has heard of Granny's Nose.\n"
  _ = sitting.say("send")
  expect sitting.say("ask D about A5") == "Nobody on the Grampus has heard of Granny's Nose.\n"
  expect sitting.say("ask D about D1") == replies("ask D1", voyages: 2)
  expect sitting.say("ask F about D1") == "The Patience is still at sea.\n"
}

test "a crew is said to be at sea just until it's home, whatever it's asked" (
  seed: Int,
  choices: List<u16>,
) {
  var sitting = Sitting.new(seed)
  subjects: List<List<Text>> = [
    sitting.truth.sightings.flat_map(told => [told.code(), copy told.name, told.label()].list()),
    Topic.all.flat_map(topic => [copy topic.name, copy topic.plural].list()),
    Crew.all.flat_map(crew => [copy crew.letter, copy crew.ship].list()),
    ["log", "about", "and", "love", "Z9"],
  ]

  words = choices.map(choice => {
    kind = subjects[Int(choice) % subjects.size]
    copy kind[Int(choice) / subjects.size % kind.size]
  })

  questions = words.first_items(4).list() + ["{words.join(" ")} water"]
  for crews_home in [3, 5, 7] {
    for number, crew in Crew.all {
      name = [crew.letter, crew.ship, crew.rig, crew.speaker][(number + choices.size) % 4]
      for line in questions.map(question => "ask {name} about {question}") + ["hear {name}"] {
        expect (sitting.say(line) == "The {crew.ship} is still at sea.\n") == (number >= crews_home)
      }
    }

    _ = sitting.say("send")
  }
}

test "two more crews come home after each of the first two voyages" {
  var sitting = Sitting.new(1)
  expect sitting.game.entries().size == 20 + 3 + 9
  expect sitting.say("send").contains("Newly home from the sea:\n  D  the Grampus")
  expect sitting.say("hear E").contains("Smith") and sitting.say("hear F").contains("at sea")
  expect sitting.say("send").contains("Newly home from the sea:\n  F  the Patience")
  expect sitting.game.entries().size == 58
  expect not sitting.say("send").contains("Newly home")
}

test "giving up shows the real coast, and ends the game" {
  var sitting = Sitting.new(1)
  expect sitting.say("reveal").contains("   15  headland  Donkey Nose (A2) = Point Pelham (C1)\n")
  expect sitting.game.is_over
}

test "the roll call has the crews in port, and counts the rest" {
  var sitting = Sitting.new(1)
  expect sitting.say("crews") == """
    In port:
      A  the Marigold, a fishing boat        remembers 20 places
      B  the Petrel, a mail clipper          remembers 3 places
      C  the Diligence, a survey brig        remembers 9 places
    4 more are at sea. Some will come home each time you send out a captain.

    """
  expect replies("crews", voyages: 2).ends_with("salt trader         remembers 6 places\n")
  expect replies("hear G", voyages: 2).starts_with("From the Amaranta, Mistress Ilu: ")
}

test "help has every command, and is the answer to a line with no words" {
  var sitting = Sitting.new(1)
  verbs = sitting.say(each("help", "?")).lines().map(line => line.cut(' ').0)
  expect verbs.has(
    each(
      "crews",
      "hear",
      "ask",
      "same",
      "undo",
      "chart",
      "guide",
      "send",
      "letters",
      "reveal",
      "quit",
    )
  )
  expect not sitting.game.is_over
}

test "the help has the log after the letters" {
  expect replies("help").contains(
    "again\nhear L            the captains' log, whose places you can join to a crew's\nreveal"
  )
}

test "asking what a command does doesn't carry it out" {
  var sitting = Sitting.new(1)
  _ = sitting.say("same A5 B1")
  for line in ["undo ?", "send?", "reveal ?", "quit ?"] { expect sitting.say(line) == "{help}\n" }
  expect not sitting.game.is_over and sitting.game.voyages == 0
  expect sitting.say(each("undo", "undo A5?"))
    == "Undone: Granny's Nose (A5) and Cape Punctual (B1) are apart again.\n"
}

const only_joins = "\"same\" only joins places. To part them, try: undo A3 B1\n"

test "saying that two places aren't the same neither joins nor parts them" {
  denial = each("same A5 != B1", "same A5≠B1")
  expect replies(denial) == only_joins
  expect replies("undo", after: denial) == "There's nothing to undo.\n"
  expect replies("same A5=B1", after: denial)
    == "Noted: Granny's Nose (A5) and Cape Punctual (B1) are one place.\n" + replies("ask A5 B1")
  expect replies(denial, after: "same A5=B1") == only_joins
  expect standing("same A5=B1\n{denial}") == "A5=B1"
}
