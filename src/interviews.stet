// What the crews say in the mapmaker's office.
import ./coast { home_port }
import ./crews { Crew }
import ./prose { days, labeled, paragraph }
import ./world { World }

table opening(crew: Crew) -> Str {
  :fishers   => "We go slow and close in, and I know every stone of it as far as we fish."
  :clipper   => "I have four minutes. One does not look at the coast, one gets past it."
  :surveyors => "We kept a prudent offing, and named each feature for a Lord of the Admiralty."
  :whalers   => "We was out of sight of land the first while. It was not a lucky voyage."
  :smugglers => "We keep well out till we're clear of the customs. And I was never here."
  :pilgrims  => "We went as far as the shrine, and were shown wonders, when we could look up."
  :traders   => "These places have had names for a thousand years. You may borrow them."
}

pub fn roll_call(world: World, crews: [Crew]) -> Text {
  var text = "In port:\n"
  for crew in crews {
    ship = "the {crew.ship}, a {crew.rig}".pad_end(36)
    text.add("  {crew.letter}  {ship}remembers {world.told_by(crew).size} places\n")
  }

  text
}

pub fn account(world: World, crew: Crew) -> Text {
  var text = paragraph("From the {crew.ship}, {crew.speaker}: \"{opening(crew)}\"")
  text.add("Out from {home_port}, in order:\n")
  for at in world.told_by(crew) {
    sighting = world.sightings[at]
    kind = world.place_of(at).kind.name
    row = "{sighting.code().pad_end(5)}{sighting.name.pad_end(24)}{kind.pad_end(10)}"
    text.add("  {row}{days(sighting.quarter_days)}\n")
  }

  text
}
