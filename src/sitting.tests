// How the tests play a game. `Sitting.say` types lines, and `replies` does so in a new game.
//
// Beside the game, a sitting has the real coast and a plain record of what the player has done,
// from which a test can work out what each reply should say. `ask_topic`, `ask_sighting`, `declare`
// and `send` keep that record, and `say` doesn't.
import random
import ./coast { Detail, Topic }
import ./crews { Crew }
import ./game { Game }
import ./reading { unwrapped }
import ./witness { Witness }
import ./world { Recollection, Sighting, World }

// These hold of every coast, and are written out so that they don't follow a slip in the game's own
// tables. The crews' sightings are numbered first, and the log then has a row for each place.
pub const crew_sighting_count = 58
pub const last_place = 23
pub const sighting_count = crew_sighting_count + last_place + 1

pub type CrewSighting = Int where 0 <= it < crew_sighting_count

pub type Sitting {
  pub readonly truth: World,
  pub readonly game: Game,
  pub readonly voyages: Int = 0,
  asked: Set<(Size, Topic)> = Set(),
  pub readonly declared: List<(Size, Size)> = [],
  pub readonly logged: List<Size> = [],  // the log's rows, in the order that they were announced
}

// Begins by sending this many ships with a blank guide, so the log has what they saw. Every crew is
// home after two.
pub fn Sitting.new(seed: Int, voyages: Int = 0) -> Sitting {
  var sitting = Sitting { truth: world.generate(seed), game: Game.new(seed) }
  for _ in 0..voyages { _ = sitting.send() }
  sitting
}

// Types the lines, and returns all the replies.
pub fn Sitting.say(edit self, lines: Str) -> Text {
  lines.lines().map(line => @game.respond(line)).join("")
}

// Returns the replies to `lines` in a new sitting, once the lines of `after` have been typed.
pub fn replies(lines: Str, after: Str = "", coast: Int = 1, voyages: Int = 0) -> Text {
  var sitting = Sitting.new(coast, voyages)
  _ = sitting.say(after)
  sitting.say(lines)
}

pub fn Sitting.code(self, sighting: Size) -> Text {
  told = @truth.sightings[sighting]
  :crew(crew) = told.witness() else return "L{@place(sighting).leagues}"
  "{crew.letter}{@truth.sightings[..sighting].count(each => each.witness() == told.witness()) + 1}"
}

pub fn Sitting.label(self, sighting: Size) -> Text {
  "{@truth.sightings[sighting].name} ({@code(sighting)})"
}

pub fn Sitting.witness(self, sighting: Size) -> Witness { @truth.sightings[sighting].witness() }

pub fn Sitting.crew(self, sighting: Size) -> Crew { recalled(@truth.sightings[sighting]).crew }

pub fn recalled(sighting: Sighting) -> Recollection {
  :account(recollection) = sighting.source else panic("{sighting.name} isn't a crew's")
  recollection
}

pub fn Sitting.place(self, sighting: Size) -> coast.Place {
  @truth.coast.places[@truth.sightings[sighting].place]
}

pub fn Sitting.told_by(self, crew: Crew) -> List<Size> {
  List.filled_by(@truth.sightings.size, at => Size(at)).filter(at => @witness(at) == :crew(crew))
}

pub fn told_by_crews(real: World) -> List<Size> { Crew.all.flat_map(crew => real.told_by(crew)) }

pub table topics_of(crew: Crew) -> Str {
  :fishers   => "shores, wildlife, dangers, springs"
  :clipper   => "shores, landmarks"
  :surveyors => "shores, landmarks"
  :whalers   => "landmarks, wildlife, springs"
  :smugglers => "shores, wildlife, dangers"
  :pilgrims  => "landmarks, wildlife"
  :traders   => "shores, landmarks, springs"
}

// Returns the true answer, if the crew notices such things and the player has asked, or has the
// place joined. The log gives its landmark unasked.
pub fn Sitting.heard(self, sighting: Size, topic: Topic) -> Detail? {
  if @witness(sighting) is :log {
    return if topic is :landmark { :landmark(@place(sighting).mark) } else { none }
  }

  if not @asked.has((sighting, topic)) and not @is_joined(sighting) { return none }
  if not topics_of(@crew(sighting)).contains(topic.plural) { return none }
  place = @place(sighting)
  match topic {
    :shore => :shore(place.shore)
    :landmark => :landmark(place.mark)
    :life => :life(place.life)
    :danger => :danger(place.danger)
    :water => :water(place.has_spring)
  }
}

fn Sitting.is_joined(self, sighting: Size) -> Bool {
  @declared.any(((a, b)) => a == sighting or b == sighting)
}

pub fn Sitting.all_heard(self, sighting: Size) -> List<Detail> {
  Topic.all.filter_map(topic => @heard(sighting, topic))
}

pub fn Sitting.ask_topic(edit self, crew: Crew, topic: Topic) -> Text {
  for at in @told_by(crew) { _ = @asked.add((at, topic)) }
  @say("ask {crew.letter} about {topic.plural}")
}

pub fn Sitting.ask_sighting(edit self, sighting: Size) -> Text {
  for topic in Topic.all { _ = @asked.add((sighting, topic)) }
  @say("ask {@code(sighting)}")
}

pub fn Sitting.send(edit self) -> Text {
  @voyages += 1
  reply = @say("send")
  if unwrapped(reply).cut_text("New in the log: ").1 is some(rest) {
    for code in rest.cut_text(". Try: hear L").0.split_text(", ") {
      row = @truth.sighting_numbers().first_where(at => @code(at) == code)
        else panic("no place is {code}")
      @logged.push(row)
    }
  }

  reply
}

// The sightings of the crews in port.
pub fn Sitting.told_in_port(self) -> List<Size> {
  crews_home = [3, 5, 7][min(@voyages, 2)]
  Crew.all.first_items(crews_home).flat_map(crew => @told_by(crew))
}

// The sightings that a line may name: the crews', and then the log's, nearest first.
pub fn Sitting.known(self) -> List<Size> {
  @told_in_port() + @logged.sorted_by(at => @place(at).leagues)
}

fn Sitting.declare(edit self, first: Size, second: Size) {
  if @say("same {@code(first)} {@code(second)}").starts_with("Noted") {
    @declared.push((first, second))
  }
}

// Returns the sightings that the player has as one place, for each such place.
pub fn Sitting.groups(self) -> List<List<Size>> {
  joined_rows = @logged.filter(row => @is_joined(row))
  var groups: List<List<Size>> = (@told_in_port() + joined_rows).map(at => [at])
  for (first, second) in @declared {
    joined = groups.filter(group => group.has(first) or group.has(second))
    groups.retain(group => not joined.has(group))
    groups.push(joined.flat_map(group => copy group).sorted())
  }

  groups
}

// Plays up to a voyage, anywhere from perfectly to wildly. The number picks the coast, the crews in
// port, whether the log is used, the wrong guesses, and how many of the questions and true
// identifications are left out.
pub fn Sitting.played(seed: Int) -> Sitting {
  var rng = random.new(seed)
  var sitting = Sitting.new(seed)
  for _ in 0..min(rng.below(4), 2) {
    // A ship with a guide gets farther, and logs more.
    if rng.below(4) == 0 { sitting.work(edit rng) }
    _ = sitting.send()
  }

  sitting.work(edit rng)
  sitting
}

fn Sitting.work(edit self, edit rng: random.Rng) {
  guesses = [0, 0, 1, 3, 10, 60][rng.below(6)]
  unasked_percent = [0, 0, 10, 40][rng.below(4)]
  untied_percent = [0, 0, 5, 30][rng.below(4)]
  in_port = @told_in_port()
  in_play = if rng.below(3) == 0 { copy in_port } else { @known() }
  for _ in 0..guesses {
    @declare(in_play[rng.below(in_play.size)], in_play[rng.below(in_play.size)])
  }

  for number, at in in_play {
    twins = in_play[..number].filter(other => @place(other) == @place(at))
    if rng.choice(twins) is some(twin) and rng.below(100) >= untied_percent { @declare(twin, at) }
  }

  if rng.below(2) == 0 {
    for at in in_play {
      if rng.below(100) >= unasked_percent { _ = @ask_sighting(at) }
    }
  } else {
    for crew in Crew.all.filter(crew => in_port.has(@told_by(crew)[0])) {
      for topic in Topic.all {
        if rng.below(100) >= unasked_percent { _ = @ask_topic(crew, topic) }
      }
    }
  }
}

pub data Guess { first: CrewSighting, second: CrewSighting }

// Brings every crew home, asks them everything, and then tries each of the guesses.
pub fn Sitting.guessed(seed: Int, guesses: [Guess]) -> Sitting {
  var sitting = Sitting.new(seed, voyages: 2)
  for crew in Crew.all {
    for topic in Topic.all { _ = sitting.ask_topic(crew, topic) }
  }

  for guess in guesses { sitting.declare(guess.first, guess.second) }
  sitting
}

// Plays up to a voyage with every question asked and every identification right.
pub fn Sitting.played_perfectly(seed: Int, voyages: Int) -> Sitting {
  var sitting = Sitting.new(seed, voyages)
  known = sitting.known()
  for number, at in known {
    _ = sitting.ask_sighting(at)
    if known[..number].first_where(other => sitting.place(other) == sitting.place(at))
        is some(twin) {
      sitting.declare(twin, at)
    }
  }

  sitting
}

// Whether the log or some crew in port would answer that question about the place.
pub fn Sitting.could_hear(self, place: coast.Place, topic: Topic) -> Bool {
  if topic is :landmark and @logged.any(at => @place(at) == place) { return true }
  @told_in_port().any(at => @place(at) == place and topics_of(@crew(at)).contains(topic.plural))
}

// Returns the sightings that the text names with their codes, in the order that it first does.
pub fn Sitting.named_in(self, text: Str) -> List<Size> {
  all = List.filled_by(@truth.sightings.size, at => Size(at))
  found = all.filter_map(at => (try text.find_bytes(@label(at)), at))
  found.sorted().map(each => each.1)
}
