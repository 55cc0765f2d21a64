// The game as a whole: the guide's entries, who is in port, the help and giving up.
import ./sitting { Guess, Sitting, crew_sighting_count, replies }

test "whatever is declared, the guide has each sighting once, in its crew's order" (
  seed: Int,
  guesses: List<Guess>,
) {
  game = Sitting.guessed(seed, guesses).game
  entries = game.entries()
  printed = entries.flat_map(entry => copy entry.sightings)
  for crew in Crew.all {
    expect printed.filter(at => game.world.sightings[at].witness() == :crew(crew))
      == game.world.told_by(crew)
  }

  expect entries.is_sorted_by(entry => entry.leagues)
  pairs = game.desk.chart.identifications
  var groups = List.filled_by(printed.size, at => at)
  for pair in pairs {
    (kept, dropped) = (groups[pair.first], groups[pair.second])
    groups = groups.map(group => if group == dropped { kept } else { group })
  }

  expect entries.size == Set.of(groups).size
  for pair in pairs {
    expect entries.any(
      entry => entry.sightings.has(pair.first) and entry.sightings.has(pair.second)
    )
  }
}

test "two more crews come home after each of the first two voyages" {
  var sitting = Sitting.new(1)
  expect sitting.game.entries().size == 20 + 3 + 9
  expect sitting.say("send").contains("Newly home from the sea:\n  D  the Grampus")
  expect sitting.say("hear E").contains("Smith") and sitting.say("hear F").contains("at sea")
  expect sitting.say("send").contains("Newly home from the sea:\n  F  the Patience")
  expect sitting.game.entries().size == crew_sighting_count
  expect not sitting.say("send").contains("Newly home")
}

test "giving up shows the real coast, and ends the game" {
  var sitting = Sitting.new(1)
  expect sitting.say("reveal").contains("   15  headland  Donkey Nose (A2) = Point Pelham (C1)\n")
  expect sitting.game.is_over
}

test "the roll call has the crews in port, and counts the rest" {
  var sitting = Sitting.new(1)
  expect sitting.say("crews") == """
    In port:
      A  the Marigold, a fishing boat        remembers 20 places
      B  the Petrel, a mail clipper          remembers 3 places
      C  the Diligence, a survey brig        remembers 9 places
    4 more are at sea. Some will come home each time you send out a captain.

    """
  expect replies("crews", voyages: 2).ends_with("salt trader         remembers 6 places\n")
  expect replies("hear G", voyages: 2).starts_with("From the Amaranta, Mistress Ilu: ")
}

test "help has every command, and is the answer to a line with no words" {
  var sitting = Sitting.new(1)
  verbs = sitting.say(each("help", "?")).lines().map(line => line.cut(' ').0)
  expect verbs.has(
    each(
      "crews",
      "hear",
      "ask",
      "same",
      "undo",
      "chart",
      "guide",
      "send",
      "letters",
      "reveal",
      "quit",
    )
  )
  expect not sitting.game.is_over
}

test "the help has the log after the letters" {
  expect replies("help").contains(
    "again\nhear L            the captains' log, whose places you can join to a crew's\nreveal"
  )
}

test "asking what a command does doesn't carry it out" {
  var sitting = Sitting.new(1)
  _ = sitting.say("same A5 B1")
  for line in ["undo ?", "send?", "reveal ?", "quit ?"] { expect sitting.say(line) == "{help}\n" }
  expect not sitting.game.is_over and sitting.game.voyages == 0
  expect sitting.say(each("undo", "undo A5?"))
    == "Undone: Granny's Nose (A5) and Cape Punctual (B1) are apart again.\n"
}
