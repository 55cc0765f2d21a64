// A game that's played through its commands alone. Beside it are the real coast and a plain record
// of what the player has done, from which a test works out what each reply should say.
import ./coast { Detail, Topic }
import ./crews { Crew }
import ./game { Game }
import ./world { World }

pub type Sitting { pub readonly truth: World, game: Game, asked: Set<(Size, Topic)> = Set() }

// Crews come home after each of the first two voyages.
pub fn Sitting.new(seed: Int, voyages: Int = 2) -> Sitting {
  var sitting = Sitting { truth: world.generate(seed), game: Game.new(seed) }
  for _ in 0..voyages { _ = sitting.say("send") }
  sitting
}

pub fn Sitting.say(edit self, line: Str) -> Text { @game.respond(line) }

pub fn Sitting.code(self, sighting: Size) -> Text {
  told = @truth.sightings[sighting]
  "{told.crew.letter}{@truth.sightings[..sighting].count(each => each.crew == told.crew) + 1}"
}

pub fn Sitting.label(self, sighting: Size) -> Text {
  "{@truth.sightings[sighting].name} ({@code(sighting)})"
}

pub fn Sitting.crew(self, sighting: Size) -> Crew { @truth.sightings[sighting].crew }

pub fn Sitting.place(self, sighting: Size) -> coast.Place {
  @truth.coast.places[@truth.sightings[sighting].place]
}

pub fn Sitting.stories_of(self, crew: Crew) -> List<Size> {
  List.filled_by(@truth.sightings.size, at => Size(at)).filter(at => @crew(at) == crew)
}

pub table topics_of(crew: Crew) -> Str {
  :fishers   => "shores, wildlife, dangers, springs"
  :clipper   => "shores, landmarks"
  :surveyors => "shores, landmarks"
  :whalers   => "landmarks, wildlife, springs"
  :smugglers => "shores, wildlife, dangers"
  :pilgrims  => "landmarks, wildlife"
  :traders   => "shores, landmarks, springs"
}

// Returns the true answer, if the player has asked and the crew notices such things.
pub fn Sitting.heard(self, sighting: Size, topic: Topic) -> Detail? {
  if not @asked.has((sighting, topic)) { return none }
  if not topics_of(@crew(sighting)).contains(topic.plural) { return none }
  place = @place(sighting)
  match topic {
    :shore => :shore(place.shore)
    :landmark => :landmark(place.mark)
    :life => :life(place.life)
    :danger => :danger(place.danger)
    :water => :water(place.has_spring)
  }
}

pub fn Sitting.all_heard(self, sighting: Size) -> List<Detail> {
  Topic.all.filter_map(topic => @heard(sighting, topic))
}

pub fn Sitting.ask_topic(edit self, crew: Crew, topic: Topic) -> Text {
  for at in @stories_of(crew) { _ = @asked.add((at, topic)) }
  @say("ask {crew.letter} about {topic.plural}")
}

pub fn Sitting.ask_place(edit self, sighting: Size) -> Text {
  for topic in Topic.all { _ = @asked.add((sighting, topic)) }
  @say("ask {@code(sighting)}")
}
