// Rule 1, as the player reads it: each answer is printed beside the place that it's true of.
import ./phrasebook { meanings }
import ./reading { after, items, unwrapped }
import ./sitting { CrewSighting, Sitting, recalled, replies, topics_of }

// A list leaves out that a place has no danger, or no water.
fn is_news(detail: Detail) -> Bool { detail != :danger(none) and detail != :water(false) }

test "a topic's answers are true of the places that they're printed beside" (seed: Int) {
  var sitting = Sitting.new(seed, voyages: 2)
  for crew in Crew.all {
    for topic in Topic.all {
      reply = sitting.ask_topic(crew, topic)
      if topics_of(crew).contains(topic.plural) {
        expect_answers(sitting, crew, topic, items(reply, 2))
      } else {
        expect meanings(after(reply, "The {crew.ship} can't say:")).is_empty()
      }
    }
  }
}

fn expect_answers(sitting: Sitting, crew: Crew, topic: Topic, rows: [Text]) {
  expect rows[0] == "The {crew.ship}, on {topic.plural}:"
  answers = sitting.told_by(crew).filter_map(at => {
    detail = try sitting.heard(at, topic)
    if is_news(detail) { (at, detail) } else { none }
  })

  if answers.is_empty() {
    expect rows[1..] == ["\"None at any place that we remember.\""]
    return
  }

  expect rows.size == 1 + answers.size
  for number, (at, detail) in answers {
    words = after(rows[1 + number], "{sitting.code(at)} {sitting.truth.sightings[at].name} ")
    expect meanings(words) == [detail] and words == crew.describe(detail)
  }
}

test "a crew that's asked about a place tells all that it noticed there" (seed: Int) {
  var sitting = Sitting.new(seed, voyages: 2)
  for at in sitting.told_in_port() {
    told = sitting.truth.sightings[at]
    crew = sitting.crew(at)
    (heading, some(words)) =
      unwrapped(sitting.ask_sighting(at)).cut_text(": ") else panic("no answer")
    kind = sitting.place(at).kind.name
    expect heading
      == "{sitting.label(at)}, {kind}, {days(recalled(told).quarter_days)} out in the {crew.ship}"
    expect meanings(words) == sitting.all_heard(at)
    expect sitting.all_heard(at).all(detail => words.contains(crew.describe(detail)))
  }
}

test "an account has the crew's places in order, each with just what was asked of it" (
  seed: Int,
  topics: List<(Crew, Topic)>,
  asked: List<CrewSighting>,
) {
  var sitting = Sitting.new(seed, voyages: 2)
  for (crew, topic) in topics { _ = sitting.ask_topic(crew, topic) }
  for at in asked { _ = sitting.ask_sighting(at) }
  for crew in Crew.all {
    (_, some(list)) = sitting.say("hear {crew.letter}")
        .cut_text("Out from Harrowmouth, in order:\n")
      else panic("no account")
    rows = items(list, 2)
    sightings = sitting.told_by(crew)
    expect rows[sightings.size..] == ["They can be asked about: {topics_of(crew)}."]
    for number, at in sightings {
      told = sitting.truth.sightings[at]
      kind = sitting.place(at).kind.name
      words = after(
        rows[number],
        "{sitting.code(at)} {told.name} {kind} {days(recalled(told).quarter_days)}",
      )
      expect meanings(words) == sitting.all_heard(at).filter(detail => is_news(detail))
    }
  }
}

test "the fishers don't claim every stone, since the smugglers know a place between two of theirs" {
  var sitting = Sitting.new(5, voyages: 2)
  [a13, e3, a14] = sitting.named_in("Nettle Lump (A13) Squire's Pocket (E3) Dumpling Beck (A14)")
    else panic("coast 5 has changed")
  expect sitting.place(a13).leagues < sitting.place(e3).leagues < sitting.place(a14).leagues
  expect sitting.say("hear A").starts_with("""
    From the Marigold, Nan Tolley: "We go slow and close in, and I know nearly
    every stone of it as far as we fish."
    Out from Harrowmouth, in order:
    """)
}

test "no crew boasts of knowing more of its stretch than it tells" (seed: Int) {
  var sitting = Sitting.new(seed, voyages: 2)
  for crew in Crew.all {
    habit = crews.habits(crew)
    told = sitting.told_by(crew).map(at => sitting.place(at))
    left_out =
      sitting.truth.coast.places[habit.first..habit.end].count(place => not told.has(place))
    boast = unwrapped(sitting.say("hear {crew.letter}")).cut_text("Out from").0.lower_ascii()
    for word in ["every", "all ", "the whole"] {
      if boast.contains(" {word}") {
        expect left_out <= if boast.contains(" nearly {word}") { 1 } else { 0 }
      }
    }
  }
}

test "crews describe one place in their own words" {
  expect replies("ask A5 B1") == """
    Granny's Nose (A5), headland, 5 days out in the Marigold:
      "We found rock white as a gull; bats, thick at dusk; sudden squalls, so
      shorten sail beforehand; no water."
    Cape Punctual (B1), headland, 1 day out in the Petrel:
      "We found cliffs of chalk; a natural arch."

    """
}

test "`ask` answers once for each place, where the line first names it" {
  expect replies(each("ask Granny's Nose (A5)", "ask A about Granny's Nose (A5)")) == """
    Granny's Nose (A5), headland, 5 days out in the Marigold:
      "We found rock white as a gull; bats, thick at dusk; sudden squalls, so
      shorten sail beforehand; no water."

    """
  expect replies("ask Cape Punctual (B1) about water") == replies("ask B1")
  expect replies("ask B2 A2 B2") == replies("ask B2\nask A2")
}

test "an account shows only the details that were asked for" {
  expect not replies("hear B").contains("chalk")
  account = replies("hear B", after: "ask B about shores")
  expect account.contains("chalk") and not account.contains("natural arch")
}

test "a crew can't be made to tell what it didn't notice" {
  expect replies("ask B about dangers")
    == "The Petrel can't say: \"At fourteen knots? I think not.\"\n"
  expect replies("hear B", after: "ask B about dangers") == replies("hear B")
}

test "a crew that's at sea can't be heard, asked or named, and isn't in the guide" {
  var sitting = Sitting.new(1)
  expect sitting.say(each("hear D", "ask D about water")) == "The Grampus is still at sea.\n"
  expect sitting.say(each("ask D1", "same A5 D1")).starts_with("No crew in port has told of \"d1\"")
  expect not sitting.say(each("chart", "guide", "send")).contains("(D1)")
}

test "asking a crew that's at sea learns nothing for when it's home" {
  var sitting = Sitting.new(1)
  expect sitting.say("ask D about landmarks") == "The Grampus is still at sea.\n"
  _ = sitting.say("send")
  expect sitting.say("hear D") == replies("hear D", voyages: 1)
}

test "a crew answers a question about a place only once it's home" {
  var sitting = Sitting.new(1)
  for line in ["ask D about A5", "ask the Grampus about D1", "ask D about love"] {
    expect sitting.say(line) == "The Grampus is still at sea.\n"
  }

  expect sitting.say("ask F about Cape Wager") == "The Patience is still at sea.\n"
  expect unwrapped(sitting.say("ask D about"))
    == "Ask about a place, or ask a crew about a topic. Try: ask B1, or ask A about dangers"
  expect sitting.say("ask D1").starts_with("No crew in port has told of \"d1\"")
  expect sitting.say("ask B about A5") == "Nobody on the Petrel has heard of Granny's Nose.\n"
  _ = sitting.say("send")
  expect sitting.say("ask D about A5") == "Nobody on the Grampus has heard of Granny's Nose.\n"
  expect sitting.say("ask D about D1") == replies("ask D1", voyages: 2)
  expect sitting.say("ask F about D1") == "The Patience is still at sea.\n"
}

test "a crew is said to be at sea just until it's home, whatever it's asked" (
  seed: Int,
  choices: List<u16>,
) {
  var sitting = Sitting.new(seed)
  subjects: List<List<Text>> = [
    sitting.truth.sightings.flat_map(told => [told.code(), copy told.name, told.label()].list()),
    Topic.all.flat_map(topic => [copy topic.name, copy topic.plural].list()),
    Crew.all.flat_map(crew => [copy crew.letter, copy crew.ship].list()),
    ["log", "about", "and", "love", "Z9"],
  ]

  words = choices.map(choice => {
    kind = subjects[Int(choice) % subjects.size]
    copy kind[Int(choice) / subjects.size % kind.size]
  })

  questions = words.first_items(4).list() + ["{words.join(" ")} water"]
  for crews_home in [3, 5, 7] {
    for number, crew in Crew.all {
      name = [crew.letter, crew.ship, crew.rig, crew.speaker][(number + choices.size) % 4]
      for line in questions.map(question => "ask {name} about {question}") + ["hear {name}"] {
        expect (sitting.say(line) == "The {crew.ship} is still at sea.\n") == (number >= crews_home)
      }
    }

    _ = sitting.say("send")
  }
}
