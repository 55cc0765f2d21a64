// A coast, what each crew remembers of it, and what a captain would log at each place. Nothing here
// changes during a game. The game decides which of these sightings the player knows.
import random { Rng }
import ./coast {
  Coast, Danger, Detail, Kind, Place, Topic, are_leagues_apart, have_own_landmarks,
  min_leagues_apart, parts_per_league,
}
import ./crews { Crew, habits }
import ./witness { Witness }

// What one witness tells of one place. The game's own text calls that a story, or just a place, but
// in the code a place is always a real one.
pub data Sighting {
  source: Source,
  name: Text,
  place: Size,  // where it really is
}

// A row of the log is named, joined and kept in order just as a crew's sighting is. But it has true
// leagues where a crew has days, it gives only a landmark (`Witness.notices`), it needs no asking
// (`Answers.detail`), and it's in the guide only while it's joined (`guide.is_listed`). Every place
// has a row from the start, and the logbook says which of those a captain has written in.
pub type Source = account(Recollection) | log(leagues: Int)

pub data Recollection {
  crew: Crew,
  number: Int,        // counts from 1 in the crew's account
  quarter_days: Int,  // from the home port, at the crew's own speed
}

// A wrong chart may put any number of sightings between two rows of the log, and each needs a
// position of its own. This many fit between the nearest two, so no row ever has to move.
const max_sightings = min_leagues_apart * parts_per_league

pub type World { pub readonly coast: Coast, pub readonly sightings: List<Sighting> }
  claim is_truthful(@sightings)
  // Every sighting is of a real place, and there's some coast beyond the cape.
  claim every sighting in @sightings { sighting.place < @coast.places.size }
  claim @coast.cape < @coast.places.size - 1
  claim have_own_landmarks(@coast.places)
  claim are_leagues_apart(@coast.places) and @sightings.size <= max_sightings
  // A row of the log has its true leagues.
  claim every sighting in @sightings {
    if sighting.source is :log(leagues) { leagues == @coast.places[sighting.place].leagues }
  }

// Sailors describe only places that they passed, and in their true order.
pub spec fn is_truthful(sightings: [Sighting]) -> Bool {
  (every sighting in sightings {
    if sighting.witness() is :crew(crew) { habits(crew).first <= sighting.place < habits(crew).end }
  })
    and every later in 0..sightings.size {
      every earlier in 0..later {
        if sightings[earlier].witness() == sightings[later].witness() {
          sightings[earlier].place < sightings[later].place
        }
      }
    }
}

pub fn generate(seed: Int) -> World {
  var rng = random.new(seed)
  var shore = coast.generate(edit rng)
  var sightings = List<Sighting>()
  for at, crew in Crew.all {
    invariant sightings.size <= coast.place_count * at
    invariant is_truthful(sightings)
      and every sighting in sightings { sighting.witness().number() < at }

    sightings.append(account(edit rng, shore.places, crew))
  }

  add_dangers(edit rng, edit shore, sightings)
  add_springs(edit rng, edit shore, sightings)
  sightings.append(log_rows(shore.places))
  World { coast: shore, sightings }
}

// These come after the crews' sightings, so that a logged place is the last in its entry.
fn log_rows(places: [Place]) -> List<Sighting> {
  List.filled_by(places.size, place => {
    leagues = places[place].leagues
    Sighting { source: :log(leagues), name: "League {leagues}", place }
  })
}

const dangers_besides_the_cape = 6
const springs_on_each_side = 2

// Whether one of these sightings is of the place, from a witness that can be asked about the topic.
pub fn can_tell(sightings: [Sighting], place: Int, topic: Topic) -> Bool {
  sightings.any(sighting => sighting.place == place and sighting.witness().notices(topic))
}

// Returns the places that a guide could give advice on: some crew knows the landmark, and some crew
// knows about the topic. Dangers and springs go only there, so that every coast can be sailed.
fn chartable(sightings: [Sighting], topic: Topic) -> List<Int> {
  List.filled_by(coast.place_count, at => at).filter(at => {
    can_tell(sightings, at, topic) and can_tell(sightings, at, :landmark)
  })
}

fn add_dangers(edit rng: Rng, edit shore: Coast, sightings: [Sighting]) {
  claim shore.cape == old shore.cape and shore.places.size == old shore.places.size
  claim if have_own_landmarks(old shore.places) { have_own_landmarks(shore.places) }
  claim if are_leagues_apart(old shore.places) { are_leagues_apart(shore.places) }

  others = chartable(sightings, :danger).filter(at => at != shore.cape)
  var dangers = Danger.all.list()
  rng.shuffle(edit dangers)
  for number, at in rng.sample(others, dangers_besides_the_cape) + [shore.cape] {
    shore.places[at].danger = dangers[number % dangers.size]
  }
}

fn add_springs(edit rng: Rng, edit shore: Coast, sightings: [Sighting]) {
  claim shore.cape == old shore.cape and shore.places.size == old shore.places.size
  claim if have_own_landmarks(old shore.places) { have_own_landmarks(shore.places) }
  claim if are_leagues_apart(old shore.places) { are_leagues_apart(shore.places) }

  known = chartable(sightings, :water)
  before = rng.sample(known.filter(at => at < shore.cape), springs_on_each_side)
  beyond = rng.sample(known.filter(at => at > shore.cape), springs_on_each_side)
  for at in before + beyond { shore.places[at].has_spring = true }
}

// This is too little to put an ordinary place ahead of a great headland.
const favorite_bonus = 30

// Returns the places on the crew's stretch that struck it most.
fn most_striking(places: [Place], crew: Crew) -> List<Int> {
  habit = habits(crew)
  var passed = List.filled_by(habit.end - habit.first, offset => habit.first + offset)
  passed.sort_by(at => {
    bonus = if places[at].kind == habit.favorite { favorite_bonus } else { 0 }
    -(places[at].prominence + bonus)
  })

  passed.truncate(habit.memory)
  passed
}

fn account(edit rng: Rng, places: [Place], crew: Crew) -> List<Sighting> {
  claim is_truthful(result) and every sighting in result { sighting.witness() == :crew(crew) }
  claim result.size <= coast.place_count

  habit = habits(crew)
  remembered = most_striking(places, crew)
  words = rng.sample(crew.name_words(), habit.memory)

  // The whole voyage had good or bad winds, and so did each leg of it.
  season_percent = rng.between(80, 125)
  var sightings = List<Sighting>(), leagues = 0, quarter_days = 0
  for at in habit.first..habit.end {
    invariant every sighting in sightings {
      sighting.witness() == :crew(crew) and sighting.place < at
    }

    if not remembered.has(at) { continue }
    place = places[at]
    leg = (place.leagues - leagues) * season_percent * rng.between(85, 115)
    quarter_days += (4 * leg).ceil_div(habit.leagues_per_day * 100 * 100)
    leagues = place.leagues
    name = crew.place_name(place.kind, words[sightings.size])
    recalled = Recollection { crew, number: sightings.size + 1, quarter_days }
    sightings.push(Sighting { source: :account(recalled), name, place: at })
  }

  sightings
}

pub fn Sighting.witness(self) -> Witness {
  match @source {
    :account(recalled) => :crew(recalled.crew)
    :log(_) => :log
  }
}

// The short way to name it, such as A3 or L84.
pub fn Sighting.code(self) -> Text {
  match @source {
    :account(recalled) => "{recalled.crew.letter}{recalled.number}"
    :log(leagues) => "L{leagues}"
  }
}

pub fn Sighting.label(self) -> Text { "{@name} ({@code()})" }

pub fn World.label(self, sighting: Size) -> Text { @sightings[sighting].label() }

pub fn World.is_from_log(self, sighting: Size) -> Bool { @sightings[sighting].witness() is :log }

pub fn World.place_of(self, sighting: Size) -> Place { @coast.places[@sightings[sighting].place] }

// Whether the sighting is really about this place.
pub spec fn World.is_at(self, sighting: Size, place: Int) -> Bool {
  sighting < @sightings.size and @sightings[sighting].place == place
}

pub spec fn World.is_of_kind(self, sighting: Size, kind: Kind) -> Bool {
  told = @sightings.get(sighting) else return false
  @coast.places.get(told.place) is some(place) and place.kind == kind
}

// Whether this is the right answer on the topic, for the place that the sighting is really about.
pub spec fn World.is_true(self, sighting: Size, topic: Topic, detail: Detail) -> Bool {
  if sighting >= @sightings.size or @sightings[sighting].place >= @coast.places.size {
    return false
  }

  place = @coast.places[@sightings[sighting].place]
  match detail {
    :shore(shore) => topic is :shore and shore == place.shore
    :landmark(mark) => topic is :landmark and mark == place.mark
    :life(life) => topic is :life and life == place.life
    :danger(danger) => topic is :danger and danger == place.danger
    :water(has_spring) => topic is :water and has_spring == place.has_spring
  }
}

// Returns what the witness says when it's asked, or none if it doesn't notice such things.
pub fn World.answer(self, sighting: Size, topic: Topic) -> Detail? {
  spec told = @sightings[sighting]
  claim (result is not none) == told.witness().notices(topic)
  claim if result is some(detail) { detail == @coast.places[told.place].detail(topic) }
  claim if result is some(detail) { @is_true(sighting, topic, detail) }

  if @sightings[sighting].witness().notices(topic) {
    @place_of(sighting).detail(topic)
  } else {
    none
  }
}

pub fn World.sighting_numbers(self) -> List<Size> { List.filled_by(@sightings.size, at => at) }

// Returns the numbers of the crew's sightings, in the order of its voyage.
pub fn World.told_by(self, crew: Crew) -> List<Size> {
  claim every at in result {
    at < @sightings.size and @sightings[at].witness() == :crew(crew)
  }

  var told = List<Size>()
  for at, sighting in @sightings {
    if sighting.witness() == :crew(crew) { told.push(at) }
  }

  told
}

// The same, each with what the crew recalls of it.
pub fn World.account_of(self, crew: Crew) -> List<(Size, Recollection)> {
  claim every (at, _) in result {
    at < @sightings.size and @sightings[at].witness() == :crew(crew)
  }

  var told = List<(Size, Recollection)>()
  for at, sighting in @sightings {
    if sighting.source is :account(recalled) and recalled.crew == crew { told.push((at, recalled)) }
  }

  told
}
