// What the crews say in the mapmaker's office.
import ./coast { Detail, Topic, home_port }
import ./crews { Crew, notices }
import ./notebook { Answers }
import ./prose { days, labeled, paragraph }
import ./world { Recollection, World }

table opening(crew: Crew) -> Str {
  :fishers   => "We go slow and close in, and I know nearly every stone of it as far as we fish."
  :clipper   => "I have four minutes. One does not look at the coast, one gets past it."
  :surveyors => "We kept a prudent offing, and named each feature for a Lord of the Admiralty."
  :whalers   => "We was out of sight of land the first while. It was not a lucky voyage."
  :smugglers => "We keep well out till we're clear of the customs. And I was never here."
  :pilgrims  => "We went as far as the shrine, and were shown wonders, when we could look up."
  :traders   => "These places have had names for a thousand years. You may borrow them."
}

table why_unnoticed(crew: Crew) -> Str {
  :fishers   => "We're too close under the land to see what's on top of it."
  :clipper   => "At fourteen knots? I think not."
  :surveyors => "That was not in our orders."
  :whalers   => "We wasn't looking. It don't render down to oil."
  :smugglers => "It was dark. It's always dark."
  :pilgrims  => "We left such things to Providence."
  :traders   => "One cannot sell that, so one does not write it down."
}

pub fn roll_call(world: World, heading: Str, crews: [Crew]) -> Text {
  var text = "{heading}:\n"
  for crew in crews {
    ship = "the {crew.ship}, a {crew.rig}".pad_end(36)
    text.add("  {crew.letter}  {ship}remembers {world.told_by(crew).size} places\n")
  }

  text
}

// The crew's sightings in order, each with whichever of its details are among the answers.
pub fn account(world: World, answers: Answers, crew: Crew) -> Text {
  var text = paragraph("From the {crew.ship}, {crew.speaker}: \"{opening(crew)}\"")
  text.add("Out from {home_port}, in order:\n")
  for (at, recalled) in world.account_of(crew) {
    sighting = world.sightings[at]
    kind = world.place_of(at).kind.name
    row = "{sighting.code().pad_end(5)}{sighting.name.pad_end(24)}{kind.pad_end(10)}"
    text.add("  {row}{days(recalled.quarter_days)}\n")
    noted = answers.details(world, at).filter(detail => is_worth_saying(detail))
    if not noted.is_empty() { text.add(labeled("       ", in_own_words(crew, noted))) }
  }

  topics = Topic.all.filter(topic => notices(crew, topic))
  text + "They can be asked about: {topics.map(topic => copy topic.plural).join(", ")}.\n"
}

fn is_worth_saying(detail: Detail) -> Bool { detail is not :danger(none) | :water(false) }

fn in_own_words(crew: Crew, details: [Detail]) -> Text {
  details.map(detail => crew.describe(detail)).join("; ")
}

// All that the crew knows of the place.
pub fn about_sighting(world: World, at: Size, recalled: Recollection) -> Text {
  details = Topic.all.filter_map(topic => world.answer(at, topic))
  "{world.label(at)}, {world.place_of(at).kind.name}, {days(recalled.quarter_days)} out in the {recalled.crew.ship}:\n"
    + labeled("  ", "\"We found {in_own_words(recalled.crew, details)}.\"")
}

pub fn about_topic(world: World, crew: Crew, topic: Topic) -> Text {
  if not notices(crew, topic) {
    return paragraph("The {crew.ship} can't say: \"{why_unnoticed(crew)}\"")
  }

  var text = "The {crew.ship}, on {topic.plural}:\n", told = 0
  for at in world.told_by(crew) {
    if world.answer(at, topic) is some(detail) and is_worth_saying(detail) {
      sighting = world.sightings[at]
      text.add(
        labeled("  {sighting.code().pad_end(5)}{sighting.name.pad_end(24)}", crew.describe(detail))
      )
      told += 1
    }
  }

  if told == 0 { text.add("  \"None at any place that we remember.\"\n") }
  text
}
