import ./reading { items, unwrapped }
import ./sitting { Guess, Sitting, replies }

test "crews describe one place in their own words" {
  expect replies("ask A5 B1") == """
    Granny's Nose (A5), headland, 5 days out in the Marigold:
      "We found rock white as a gull; bats, thick at dusk; sudden squalls, so
      shorten sail beforehand; no water."
    Cape Punctual (B1), headland, 1 day out in the Petrel:
      "We found cliffs of chalk; a natural arch."

    """
}

test "an account shows only the details that were asked for" {
  expect not replies("hear B").contains("chalk")
  account = replies("hear B", after: "ask B about shores")
  expect account.contains("chalk") and not account.contains("natural arch")
}

test "a crew can't be made to tell what it didn't notice" {
  expect replies("ask B about dangers")
    == "The Petrel can't say: \"At fourteen knots? I think not.\"\n"
  expect replies("hear B", after: "ask B about dangers") == replies("hear B")
}

test "the guide joins one crew's warning to another's landmark" {
  expect unwrapped(replies("guide", after: "ask A5", voyages: 2))
    .contains("beforehand. (No landmark is given")
  expect unwrapped(replies("guide", after: "ask A5 B1\nsame A5 B1", voyages: 2)).contains(
    "At 35 leagues, Granny's Nose (A5), a headland. Others call it Cape Punctual. It shows rock "
      + "white as a gull. Know it by a natural arch. Look for bats, thick at dusk. BEWARE of sudden "
      + "squalls, and shorten sail beforehand."
  )
}

test "the guide has nothing that wasn't asked, except of a joined place" {
  page = replies("guide", after: "same A5 B1", voyages: 2)
  expect page == replies("guide", after: "ask A5 B1\nsame A5 B1", voyages: 2)
  others = items(page, 4).filter(entry => not entry.contains("(A5)"))
  expect not others.join(" ").contains(each("BEWARE", "WATER", "Know it", "It shows"))
}

test "the accounts and the captains have all that's known of a joined place" {
  line = each("hear A", "hear B", "send")
  expect replies(line, after: "same A5 B1", voyages: 2)
    == replies(line, after: "ask A5 B1\nsame A5 B1", voyages: 2)
}

test "the guide shows where accounts differ" {
  expect unwrapped(replies("guide", after: "ask A5 B2\nsame A5 B2", voyages: 2)).contains(
    "ACCOUNTS DIFFER: the Marigold has rock white as a gull; the Petrel has a line of dunes."
  )
  expect replies("guide", after: "same A3 B1", voyages: 2).contains("an island or a headland")
}

test "whatever is declared, the guide has each story once, in its crew's order" (
  seed: Int,
  guesses: List<Guess>,
) {
  game = Sitting.guessed(seed, guesses).game
  entries = game.entries()
  printed = entries.flat_map(entry => copy entry.sightings)
  for crew in Crew.all {
    expect printed.filter(at => game.world.sightings[at].witness == :crew(crew))
      == game.world.told_by(crew)
  }

  expect entries.is_sorted_by(entry => entry.leagues)
  pairs = game.desk.chart.identifications
  var places = List.filled_by(printed.size, at => at)
  for pair in pairs {
    (kept, dropped) = (places[pair.first], places[pair.second])
    places = places.map(place => if place == dropped { kept } else { place })
  }

  expect entries.size == Set.of(places).size
  for pair in pairs {
    expect entries.any(
      entry => entry.sightings.has(pair.first) and entry.sightings.has(pair.second)
    )
  }
}

test "the letters tell of good advice, bad advice and none" {
  lines = "ask A5 B1 A10 B2\nsame A5 B1\nsame A10 B2"
  sent = unwrapped(replies("send", after: lines, voyages: 2))
  expect sent.contains(
    each(
      "At a headland with an ancient stone circle, 15 leagues out, a tide race spun us",
      "At Granny's Nose (A5) we had two reefs in",
      "We are turning back.",
    )
  )
}

test "the letters can be read again, and don't change with the chart" {
  expect replies("letters") == "No captain has sailed yet. Try: send\n"
  expect replies("send", voyages: 2)
    .contains(replies("letters", after: "send\nask A5 B1\nsame A5 B1", voyages: 2))
}

test "a crew that's at sea can't be heard, asked or named, and isn't in the guide" {
  var sitting = Sitting.new(1)
  expect sitting.say(each("hear D", "ask D about water")) == "The Grampus is still at sea.\n"
  expect sitting.say(each("ask D1", "same A5 D1")).starts_with("No crew in port has told of \"d1\"")
  expect not sitting.say(each("chart", "guide", "send")).contains("(D1)")
}

test "a crew answers a question about a place only once it's home" {
  var sitting = Sitting.new(1)
  for line in ["ask D about A5", "ask the Grampus about D1", "ask D about love"] {
    expect sitting.say(line) == "The Grampus is still at sea.\n"
  }

  expect sitting.say("ask F about Cape Wager") == "The Patience is still at sea.\n"
  expect unwrapped(sitting.say("ask D about"))
    == "Ask about a place, or ask a crew about a topic. Try: ask B1, or ask A about dangers"
  expect sitting.say("ask D1").starts_with("No crew in port has told of \"d1\"")
  expect sitting.say("ask B about A5") == "Nobody on the Petrel has heard of Granny's Nose.\n"
  _ = sitting.say("send")
  expect sitting.say("ask D about A5") == "Nobody on the Grampus has heard of Granny's Nose.\n"
  expect sitting.say("ask D about D1") == replies("ask D1", voyages: 2)
  expect sitting.say("ask F about D1") == "The Patience is still at sea.\n"
}

test "a crew is said to be at sea just until it's home, whatever it's asked" (
  seed: Int,
  choices: List<u16>,
) {
  var sitting = Sitting.new(seed)
  subjects: List<List<Text>> = [
    sitting.truth.sightings.flat_map(told => [told.code(), copy told.name, told.label()].list()),
    Topic.all.flat_map(topic => [copy topic.name, copy topic.plural].list()),
    Crew.all.flat_map(crew => [copy crew.letter, copy crew.ship].list()),
    ["log", "about", "and", "love", "Z9"],
  ]

  words = choices.map(choice => {
    kind = subjects[Int(choice) % subjects.size]
    copy kind[Int(choice) / subjects.size % kind.size]
  })

  questions = words.first_items(4).list() + ["{words.join(" ")} water"]
  for crews_home in [3, 5, 7] {
    for number, crew in Crew.all {
      name = [crew.letter, crew.ship, crew.rig, crew.speaker][(number + choices.size) % 4]
      for line in questions.map(question => "ask {name} about {question}") + ["hear {name}"] {
        expect (sitting.say(line) == "The {crew.ship} is still at sea.\n") == (number >= crews_home)
      }
    }

    _ = sitting.say("send")
  }
}

test "two more crews come home after each of the first two voyages" {
  var sitting = Sitting.new(1)
  expect sitting.game.entries().size == 20 + 3 + 9
  expect sitting.say("send").contains("Newly home from the sea:\n  D  the Grampus")
  expect sitting.say("hear E").contains("Smith") and sitting.say("hear F").contains("at sea")
  expect sitting.say("send").contains("Newly home from the sea:\n  F  the Patience")
  expect sitting.game.entries().size == 58
  expect not sitting.say("send").contains("Newly home")
}

test "giving up shows the real coast, and ends the game" {
  var sitting = Sitting.new(1)
  expect sitting.say("reveal").contains("   15  headland  Donkey Nose (A2) = Point Pelham (C1)\n")
  expect sitting.game.is_over
}

test "the roll call has the crews in port, and counts the rest" {
  var sitting = Sitting.new(1)
  expect sitting.say("crews") == """
    In port:
      A  the Marigold, a fishing boat        remembers 20 places
      B  the Petrel, a mail clipper          remembers 3 places
      C  the Diligence, a survey brig        remembers 9 places
    4 more are at sea. Some will come home each time you send out a captain.

    """
  expect replies("crews", voyages: 2).ends_with("salt trader         remembers 6 places\n")
  expect replies("hear G", voyages: 2).starts_with("From the Amaranta, Mistress Ilu: ")
}

test "help has every command, and is the answer to a line with no words" {
  var sitting = Sitting.new(1)
  verbs = sitting.say(each("help", "?")).lines().map(line => line.cut(' ').0)
  expect verbs.has(
    each(
      "crews",
      "hear",
      "ask",
      "same",
      "undo",
      "chart",
      "guide",
      "send",
      "letters",
      "reveal",
      "quit",
    )
  )
  expect not sitting.game.is_over
}

test "the help has the log after the letters" {
  expect replies("help").contains(
    "again\nhear L            the captains' log, whose places you can join to a crew's\nreveal"
  )
}

test "asking what a command does doesn't carry it out" {
  var sitting = Sitting.new(1)
  _ = sitting.say("same A5 B1")
  for line in ["undo ?", "send?", "reveal ?", "quit ?"] { expect sitting.say(line) == "{help}\n" }
  expect not sitting.game.is_over and sitting.game.voyages == 0
  expect sitting.say(each("undo", "undo A5?"))
    == "Undone: Granny's Nose (A5) and Cape Punctual (B1) are apart again.\n"
}
