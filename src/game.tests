import ./reading { items, unwrapped }

fn with_every_crew_home(seed: Int) -> Game { Game { ..Game.new(seed), voyages: 2 } }

// Coast 1, after these lines.
fn played(lines: [Str]) -> Game {
  var game = with_every_crew_home(1)
  for line in lines { _ = game.respond(line) }
  game
}

fn reply(lines: [Str], last: Str) -> Text {
  var game = played(lines)
  game.respond(last)
}

test "crews describe one place in their own words" {
  expect reply([], "ask A5 B1") == """
    Granny's Nose (A5), headland, 5 days out in the Marigold:
      "We found rock white as a gull; bats, thick at dusk; sudden squalls, so
      shorten sail beforehand; no water."
    Cape Punctual (B1), headland, 1 day out in the Petrel:
      "We found cliffs of chalk; a natural arch."

    """
}

test "an account shows only the details that were asked for" {
  expect not reply([], "hear B").contains("chalk")
  account = reply(["ask B about shores"], "hear B")
  expect account.contains("chalk") and not account.contains("natural arch")
}

test "a crew can't be made to tell what it didn't notice" {
  expect reply([], "ask B about dangers")
    == "The Petrel can't say: \"At fourteen knots? I think not.\"\n"
  expect reply(["ask B about dangers"], "hear B") == reply([], "hear B")
}

test "a crossing is refused with the reason" {
  expect reply(["same A5 B2"], "same Pudding Nose and Cape Punctual") == """
    Refused: Pudding Nose (A10) and Cape Punctual (B1) can't be one place.
      - The Petrel passed Cape Punctual (B1) before Cape Wager (B2).
      - You say that Cape Wager (B2) is Granny's Nose (A5).
      - The Marigold passed Granny's Nose (A5) before Pudding Nose (A10).
    That would put one place both before and after the other. Nothing is changed.

    """
}

test "a line with one refusal in it changes nothing" {
  expect played(["same A5 B1 F1 A6"]).desk.chart.identifications.is_empty()
  expect reply(["same A5 B1 F1 A6"], "undo") == "There's nothing to undo.\n"
}

test "a repeat is pointed out, and the rest of its line counts" {
  expect reply(["same A5 B1"], "same B1 A5 F1")
    == """
      You already have Cape Punctual (B1) and Granny's Nose (A5) as one place.
      Noted: Cape Punctual (B1) and Saint Brannock's Brow (F1) are one place.

      """
      + reply([], "ask F1")
}

fn standing(lines: [Str]) -> Text {
  game = played(lines)
  code = game.world.sightings.map(sighting => sighting.code())
  game.desk.chart.identifications.map(pair => "{code[pair.first]}={code[pair.second]}").join(" ")
}

test "undo takes back just what it's asked to" {
  one = "same A5 B1 F1"
  two = "same A14 B2"
  expect standing([one, two]) == "A5=B1 A5=F1 A14=B2"
  expect standing([one, two, "undo"]) == "A5=B1 A5=F1"
  expect standing([two, one, "undo"]) == "A14=B2"
  expect standing([one, two, "undo B1 A5"]) == "A5=F1 A14=B2"
  expect standing([one, two, "undo A5"]) == "A14=B2"
  expect standing([one, two, "undo B1 F1"]) == "A5=B1 A5=F1 A14=B2"
  expect standing([one, two, "undo B2", "undo"]) == ""
  expect standing([one, two, two, "undo", "undo", "undo"]) == ""
}

test "an identification that followed from others outlasts them, and is undone by itself" {
  // B1 and C2 really are one place, and A2 is another.
  expect standing(["same A2 B1", "same A2 C2", "same B1 C2", "undo A2"]) == "B1=C2"
  expect standing(["same A5 B1 C2", "same A14 B2", "same B1 C2", "undo"]) == "A5=B1 A5=C2 A14=B2"
}

test "an undo says so if other identifications still join the two" {
  expect reply(["same A5 B1 C2", "same B1 C2"], "undo A5 B1") == """
    Undone: but Granny's Nose (A5) and Cape Punctual (B1) are still one place, by
    what else you've declared.
      - You say that Granny's Nose (A5) is Point Anstruther (C2).
      - You say that Point Anstruther (C2) is Cape Punctual (B1).

    """
  expect reply(["same A5 B1 C2", "same B1 C2"], "undo B1").count("apart again") == 2
}

test "the guide joins one crew's warning to another's landmark" {
  expect unwrapped(reply(["ask A5"], "guide")).contains("beforehand. (No landmark is given")
  expect unwrapped(reply(["ask A5 B1", "same A5 B1"], "guide")).contains(
    "At 35 leagues, Granny's Nose (A5), a headland. Others call it Cape Punctual. It shows rock "
      + "white as a gull. Know it by a natural arch. Look for bats, thick at dusk. BEWARE of sudden "
      + "squalls, and shorten sail beforehand."
  )
}

test "the guide has nothing that wasn't asked, except of a joined place" {
  page = reply(["same A5 B1"], "guide")
  expect page == reply(["ask A5 B1", "same A5 B1"], "guide")
  others = items(page, 4).filter(entry => not entry.contains("(A5)"))
  expect not others.join(" ").contains(each("BEWARE", "WATER", "Know it", "It shows"))
}

test "the accounts and the captains have all that's known of a joined place" {
  line = each("hear A", "hear B", "send")
  expect reply(["same A5 B1"], line) == reply(["ask A5 B1", "same A5 B1"], line)
}

test "an undo takes back what a join brought, and leaves what was asked or is still joined" {
  line = each("hear A", "hear B", "hear C", "guide", "send")
  expect reply(["same A5 B1", "undo"], line) == reply([], line)
  expect reply(["ask A about dangers", "same A5 B1", "ask B1", "undo"], line)
    == reply(["ask A about dangers", "ask B1"], line)
  expect reply(["same A5 B1", "same A5 C2", "undo A5 B1"], line) == reply(["same A5 C2"], line)
}

test "the guide shows where accounts differ" {
  expect unwrapped(reply(["ask A5 B2", "same A5 B2"], "guide")).contains(
    "ACCOUNTS DIFFER: the Marigold has rock white as a gull; the Petrel has a line of dunes."
  )
  expect reply(["same A3 B1"], "guide").contains("an island or a headland")
}

type SightingNumber = Int where 0 <= it < 58
data Guess { first: SightingNumber, second: SightingNumber }

fn Game.try_guess(edit self, guess: Guess) -> Text {
  @respond("same {@world.sightings[guess.first].code()} {@world.sightings[guess.second].code()}")
}

fn guessed(seed: Int, guesses: [Guess]) -> Game {
  var game = with_every_crew_home(seed)
  for crew in Crew.all {
    for topic in Topic.all { _ = game.respond("ask {crew.letter} about {topic.name}") }
  }

  for guess in guesses { _ = game.try_guess(guess) }
  game
}

fn Game.every_page(edit self) -> Text {
  Crew.all.map(crew => @respond("hear {crew.letter}")).join("")
    + @respond("chart")
    + @respond("guide")
}

test "whatever is declared, the guide has each story once, in its crew's order" (
  seed: Int,
  guesses: List<Guess>,
) {
  game = guessed(seed, guesses)
  entries = game.entries()
  printed = entries.flat_map(entry => copy entry.sightings)
  for crew in Crew.all {
    expect printed.filter(at => game.world.sightings[at].witness == :crew(crew))
      == game.world.told_by(crew)
  }

  expect entries.is_sorted_by(entry => entry.leagues)
  pairs = game.desk.chart.identifications
  var places = List.filled_by(printed.size, at => at)
  for pair in pairs {
    (kept, dropped) = (places[pair.first], places[pair.second])
    places = places.map(place => if place == dropped { kept } else { place })
  }

  expect entries.size == Set.of(places).size
  for pair in pairs {
    expect entries.any(
      entry => entry.sightings.has(pair.first) and entry.sightings.has(pair.second)
    )
  }
}

test "after an undo, every page is as if that identification had never been made" (
  seed: Int,
  guesses: List<Guess>,
  choice: u8,
) {
  var game = guessed(seed, guesses)
  var standing_guesses = game.desk.chart.identifications.map(pair => {
    Guess { first: pair.first, second: pair.second }
  })

  if standing_guesses.is_empty() { return }
  undone = standing_guesses.remove(Int(choice) % standing_guesses.size)
  sightings = copy game.world.sightings
  _ = game.respond("undo {sightings[undone.first].name} and {sightings[undone.second].name}")
  var without = guessed(seed, standing_guesses)
  expect game.every_page() == without.every_page()
}

// Every crew tells of the cape, so none of these is refused, and many follow from the others.
test "that holds of the lines that were typed, however they overlap" (
  seed: Int,
  crews: List<(Crew, Crew)>,
  choice: u8,
) {
  if crews.is_empty() { return }
  real = world.generate(seed)
  capes = real.sightings.filter(each => each.place == real.coast.cape).map(each => each.code())
  pairs = crews.map(((a, b)) => [copy capes[Int(a)], copy capes[Int(b)]])
  undone = pairs[Int(choice) % pairs.size]
  var game = guessed(seed, []), without = guessed(seed, [])
  for pair in pairs {
    _ = game.respond("same {pair.join(" ")}")
    is_undone = if undone[0] == undone[1] {
      pair.has(undone[0])
    } else {
      pair.sorted() == undone.sorted()
    }

    if not is_undone { _ = without.respond("same {pair.join(" ")}") }
  }

  _ = game.respond("undo {undone.join(" ")}")
  expect game.every_page() == without.every_page()
}

test "the chart's list of pairs can't be typed back whole, and trying changes nothing" (
  seed: Int,
  guesses: List<Guess>,
) {
  var game = guessed(seed, guesses)
  if game.desk.chart.identifications.size < 2 { return }
  (_, some(pairs)) = unwrapped(game.respond("chart")).cut_text("Declared: ") else panic("no list")
  pages = game.every_page()
  for verb in ["undo", "same"] {
    expect game.respond("{verb} {pairs}") == "Give one pair at a time. Try: {verb} A3 B1\n"
    expect game.every_page() == pages
  }
}

test "the letters tell of good advice, bad advice and none" {
  lines = ["ask A5 B1 A10 B2", "same A5 B1", "same A10 B2"]
  sent = unwrapped(reply(lines, "send"))
  expect sent.contains(
    each(
      "At a headland with an ancient stone circle, 15 leagues out, a tide race spun us",
      "At Granny's Nose (A5) we had two reefs in",
      "We are turning back.",
    )
  )
}

test "the letters can be read again, and don't change with the chart" {
  expect reply([], "letters") == "No captain has sailed yet. Try: send\n"
  expect reply([], "send").contains(reply(["send", "ask A5 B1", "same A5 B1"], "letters"))
}

test "a crew that's at sea can't be heard, asked or named, and isn't in the guide" {
  var game = Game.new(1)
  expect game.respond(each("hear D", "ask D about water")) == "The Grampus is still at sea.\n"
  expect game.respond(each("ask D1", "same A5 D1"))
    .starts_with("No crew in port has told of \"d1\"")
  expect not game.respond(each("chart", "guide", "send")).contains("(D1)")
}

test "a crew answers a question about a place only once it's home" {
  var game = Game.new(1)
  for line in ["ask D about A5", "ask the Grampus about D1", "ask D about love"] {
    expect game.respond(line) == "The Grampus is still at sea.\n"
  }

  expect game.respond("ask F about Cape Wager") == "The Patience is still at sea.\n"
  expect unwrapped(game.respond("ask D about"))
    == "Ask about a place, or ask a crew about a topic. Try: ask B1, or ask A about dangers"
  expect game.respond("ask D1").starts_with("No crew in port has told of \"d1\"")
  expect game.respond("ask B about A5") == "Nobody on the Petrel has heard of Granny's Nose.\n"
  _ = game.respond("send")
  expect game.respond("ask D about A5") == "Nobody on the Grampus has heard of Granny's Nose.\n"
  expect game.respond("ask D about D1") == reply([], "ask D1")
  expect game.respond("ask F about D1") == "The Patience is still at sea.\n"
}

test "a crew is said to be at sea just until it's home, whatever it's asked" (
  seed: Int,
  choices: List<u16>,
) {
  var game = Game.new(seed)
  subjects: List<List<Text>> = [
    game.world.sightings.flat_map(told => [told.code(), copy told.name, told.label()].list()),
    Topic.all.flat_map(topic => [copy topic.name, copy topic.plural].list()),
    Crew.all.flat_map(crew => [copy crew.letter, copy crew.ship].list()),
    ["log", "about", "and", "love", "Z9"],
  ]

  words = choices.map(choice => {
    kind = subjects[Int(choice) % subjects.size]
    copy kind[Int(choice) / subjects.size % kind.size]
  })

  questions = words.first_items(4).list() + ["{words.join(" ")} water"]
  for crews_home in [3, 5, 7] {
    for number, crew in Crew.all {
      name = [crew.letter, crew.ship, crew.rig, crew.speaker][(number + choices.size) % 4]
      for line in questions.map(question => "ask {name} about {question}") + ["hear {name}"] {
        expect (game.respond(line) == "The {crew.ship} is still at sea.\n")
          == (number >= crews_home)
      }
    }

    _ = game.respond("send")
  }
}

test "two more crews come home after each of the first two voyages" {
  var game = Game.new(1)
  expect game.entries().size == 20 + 3 + 9
  expect game.respond("send").contains("Newly home from the sea:\n  D  the Grampus")
  expect game.respond("hear E").contains("Smith") and game.respond("hear F").contains("at sea")
  expect game.respond("send").contains("Newly home from the sea:\n  F  the Patience")
  expect game.entries().size == 58
  expect not game.respond("send").contains("Newly home")
}

test "giving up shows the real coast, and ends the game" {
  var game = Game.new(1)
  expect game.respond("reveal").contains("   15  headland  Donkey Nose (A2) = Point Pelham (C1)\n")
  expect game.is_over
}

test "the roll call has the crews in port, and counts the rest" {
  var game = Game.new(1)
  expect game.respond("crews") == """
    In port:
      A  the Marigold, a fishing boat        remembers 20 places
      B  the Petrel, a mail clipper          remembers 3 places
      C  the Diligence, a survey brig        remembers 9 places
    4 more are at sea. Some will come home each time you send out a captain.

    """
  expect reply([], "crews").ends_with("salt trader         remembers 6 places\n")
  expect reply([], "hear G").starts_with("From the Amaranta, Mistress Ilu: ")
}

test "help has every command, and is the answer to a line with no words" {
  var game = Game.new(1)
  verbs = game.respond(each("help", "?")).lines().map(line => line.cut(' ').0)
  expect verbs.has(
    each(
      "crews",
      "hear",
      "ask",
      "same",
      "undo",
      "chart",
      "guide",
      "send",
      "letters",
      "reveal",
      "quit",
    )
  )
  expect not game.is_over
}

test "the help has the log after the letters" {
  expect reply([], "help").contains(
    "again\nhear L            the captains' log, whose places you can join to a crew's\nreveal"
  )
}

test "asking what a command does doesn't carry it out" {
  var game = Game.new(1)
  _ = game.respond("same A5 B1")
  for line in ["undo ?", "send?", "reveal ?", "quit ?"] { expect game.respond(line) == "{help}\n" }
  expect not game.is_over and game.voyages == 0
  expect game.respond(each("undo", "undo A5?"))
    == "Undone: Granny's Nose (A5) and Cape Punctual (B1) are apart again.\n"
}

const only_joins = "\"same\" only joins places. To part them, try: undo A3 B1\n"

test "saying that two places aren't the same neither joins nor parts them" {
  denial = each("same A5 != B1", "same A5≠B1")
  expect reply([], denial) == only_joins
  expect reply([denial], "undo") == "There's nothing to undo.\n"
  expect reply([denial], "same A5=B1")
    == "Noted: Granny's Nose (A5) and Cape Punctual (B1) are one place.\n" + reply([], "ask A5 B1")
  expect reply(["same A5=B1"], denial) == only_joins
  expect standing(["same A5=B1", denial]) == "A5=B1"
}
