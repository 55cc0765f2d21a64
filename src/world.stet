// A coast, and what each crew remembers of it. Nothing here changes during a game.
import random { Rng }
import ./coast { Coast, Place }
import ./crews { Crew, habits }

// One crew's story of one place.
pub data Sighting {
  crew: Crew,
  number: Int,  // counts from 1 in the crew's account
  name: Text,
  quarter_days: Int,  // from the home port, at the crew's own speed
  place: Size,        // where it really is
}

pub type World { pub readonly coast: Coast, pub readonly sightings: List<Sighting> }
  claim is_truthful(@sightings)

// Sailors describe only places that they passed, and in their true order.
pub spec fn is_truthful(sightings: [Sighting]) -> Bool {
  (every sighting in sightings {
    habits(sighting.crew).first <= sighting.place < habits(sighting.crew).end
  })
    and every later in 0..sightings.size {
      every earlier in 0..later {
        if sightings[earlier].crew == sightings[later].crew {
          sightings[earlier].place < sightings[later].place
        }
      }
    }
}

pub fn generate(seed: Int) -> World {
  var rng = random.new(seed)
  coast = coast.generate(edit rng)
  var sightings = List<Sighting>()
  for at, crew in Crew.all {
    invariant is_truthful(sightings) and every sighting in sightings { Int(sighting.crew) < at }

    sightings.append(account(edit rng, coast.places, crew))
  }

  World { coast, sightings }
}

// This is too little to put an ordinary place ahead of a great headland.
const favorite_bonus = 30

// Returns the places on the crew's stretch that struck it most.
fn most_striking(places: [Place], crew: Crew) -> List<Int> {
  habit = habits(crew)
  var passed = List.filled_by(habit.end - habit.first, offset => habit.first + offset)
  passed.sort_by(at => {
    bonus = if places[at].kind == habit.favorite { favorite_bonus } else { 0 }
    -(places[at].prominence + bonus)
  })

  passed.truncate(habit.memory)
  passed
}

fn account(edit rng: Rng, places: [Place], crew: Crew) -> List<Sighting> {
  claim is_truthful(result) and every sighting in result { sighting.crew == crew }

  habit = habits(crew)
  remembered = most_striking(places, crew)
  words = rng.sample(crew.name_words(), habit.memory)

  // The whole voyage had good or bad winds, and so did each leg of it.
  season_percent = rng.between(80, 125)
  var sightings = List<Sighting>(), leagues = 0, quarter_days = 0
  for at in habit.first..habit.end {
    invariant is_truthful(sightings)
    invariant every sighting in sightings { sighting.crew == crew and sighting.place < at }

    if not remembered.has(at) { continue }
    place = places[at]
    leg = (place.leagues - leagues) * season_percent * rng.between(85, 115)
    quarter_days += (4 * leg).ceil_div(habit.leagues_per_day * 100 * 100)
    leagues = place.leagues
    name = crew.place_name(place.kind, words[sightings.size])
    sightings.push(Sighting { crew, number: sightings.size + 1, name, quarter_days, place: at })
  }

  sightings
}

// The short way to name it, such as A3.
pub fn Sighting.code(self) -> Text { "{@crew.letter}{@number}" }

pub fn World.place_of(self, sighting: Size) -> Place { @coast.places[@sightings[sighting].place] }

// Returns the numbers of the crew's sightings, in the order of its voyage.
pub fn World.told_by(self, crew: Crew) -> List<Size> {
  var told = List<Size>()
  for at, sighting in @sightings {
    if sighting.crew == crew { told.push(at) }
  }

  told
}
