import ./chart { Chart }
import ./crews { notices }
import ./guide
import ./notebook { Answers }
import ./pages
import ./sitting { recalled, told_by_crews }

fn World.sightings_of(self, crew: Crew) -> List<Sighting> {
  @told_by(crew).map(at => @sightings[at])
}

test "the clipper remembers three headlands, and the fishing boat twenty places" (seed: Int) {
  world = generate(seed)
  expect world.told_by(:clipper).map(at => world.place_of(at).kind)
    == [:headland, :headland, :headland]
  expect Crew.all.map(crew => world.told_by(crew).size) == [20, 3, 9, 7, 8, 5, 6]
}

test "an account goes on from place to place and from day to day" (seed: Int, crew: Crew) {
  told = generate(seed).sightings_of(crew)
  expect recalled(told[0]).quarter_days > 0
  for at in 1..told.size {
    expect told[at - 1].place < told[at].place
    expect recalled(told[at - 1]).quarter_days < recalled(told[at]).quarter_days
    expect told[at].code() == "{crew.letter}{at + 1}"
  }
}

test "no crew forgets a place and remembers a lesser one of its kind" (seed: Int, crew: Crew) {
  world = generate(seed)
  places = world.coast.places
  remembered = world.sightings_of(crew).map(sighting => sighting.place)
  for passed in habits(crew).first..habits(crew).end {
    if remembered.has(passed) { continue }
    for kept in remembered.filter(at => places[at].kind == places[passed].kind) {
      expect places[kept].prominence >= places[passed].prominence
    }
  }
}

test "the cape has seven names, and no name is used twice" (seed: Int) {
  world = generate(seed)
  expect told_by_crews(world).count(at => world.sightings[at].place == world.coast.cape) == 7
  expect Set.of(world.sightings.map(sighting => sighting.name)).size == world.sightings.size
}

test "any two crews have something to compare, and none is enough to sail by" {
  a = each(Crew.all)
  b = each(Crew.all)
  looks: [Topic; 3] = [:shore, :landmark, :life]
  expect looks.any(topic => notices(a, topic) and notices(b, topic))
  expect not (notices(a, :landmark) and notices(a, :danger))
}

test "the cape is dangerous, and there's water on both sides of it" (seed: Int) {
  shore = generate(seed).coast
  expect shore.places[shore.cape].danger is not none
  expect shore.places.count(place => place.danger is not none) >= 5
  expect shore.places[..shore.cape].any(place => place.has_spring)
  expect shore.places[shore.cape + 1..].any(place => place.has_spring)
}

test "a name fits the kind of place, and is made of the crew's own words" (seed: Int) {
  world = generate(seed)
  for sighting in world.sightings {
    kind = world.coast.places[sighting.place].kind
    :crew(crew) = sighting.witness() else continue
    expect crew.name_words().any(word => sighting.name == crew.place_name(kind, word))
  }
}

test "the log has a row ready for each place, with its landmark and nothing else" (seed: Int) {
  world = generate(seed)
  rows = world.sighting_numbers().filter(at => world.is_from_log(at))
  expect rows.map(at => world.place_of(at)) == world.coast.places
  for at in rows {
    place = world.place_of(at)
    expect world.label(at) == "League {place.leagues} (L{place.leagues})"
    expect Topic.all.filter_map(topic => world.answer(at, topic)) == [:landmark(place.mark)]
  }
}

test "each leg's days are its true leagues at the crew's speed, give or take the wind" (seed: Int) {
  world = generate(seed)
  for crew in Crew.all {
    var leagues = 0, quarter_days = 0
    for sighting in world.sightings_of(crew) {
      reached = world.coast.places[sighting.place].leagues
      usual = F64(4 * (reached - leagues)) / F64(habits(crew).leagues_per_day)

      // The season and the leg's own wind together allow from 68% to 144%, which is rounded up.
      expect 0.679 * usual
        <= F64(recalled(sighting).quarter_days - quarter_days)
        < 1.438 * usual + 1.0
      leagues = reached
      quarter_days = recalled(sighting).quarter_days
    }
  }
}

// Returns the pages of a player who has asked about the shores, and made some guesses.
fn pages_of(world: World, logged: [Place], guesses: [(u8, u8)]) -> Text {
  rows =
    world.sighting_numbers().filter(at => world.is_from_log(at) and logged.has(world.place_of(at)))
  known = told_by_crews(world) + rows
  count = known.size
  var drawn = Chart.of(world)
  for (a, b) in guesses {
    drawn.identify(known[Int(a) % count], known[Int(b) % count]) catch _ {}
  }

  var answers = Answers.new()
  for at in known { answers.add(at, :shore) }
  entries = guide.compose(world, drawn, answers, known)
  pages.chart_page(world, drawn, entries) + pages.guide_page(world, entries)
}

test "the chart and the guide don't depend on anything that the player wasn't told" (
  seed: Int,
  other_seed: Int,
  guesses: List<(u8, u8)>,
) {
  world = generate(seed)
  var other = generate(other_seed).coast
  for at, place in world.coast.places {
    edit changed = other.places[at]
    changed = Place { ..changed, kind: place.kind, shore: place.shore, leagues: 1000 * (at + 1) }
  }

  expect pages_of(moved_to(world, other), [], guesses) == pages_of(world, [], guesses)
}

// The same crews' sightings, on another coast.
fn moved_to(world: World, other: Coast) -> World {
  told = world.sightings.filter(each => each.witness() != :log)
  World { coast: other, sightings: told + log_rows(other.places) }
}

test "nor do they depend on a place that isn't in the log, whichever are" (seed: Int) {
  world = generate(seed)
  var rng = random.new(seed), other = generate(rng.below(1000)).coast
  logged = rng.sample(world.coast.places, rng.between(1, 20))
  for at, place in world.coast.places {
    edit changed = other.places[at]
    leagues = place.leagues + rng.between(-1, 1)
    changed = Place { ..changed, kind: place.kind, shore: place.shore, leagues }
    if logged.has(place) { changed = place }
  }

  guesses = List.filled_by(rng.below(80), _ => (u8(rng.below(256)), u8(rng.below(256))))
  expect pages_of(moved_to(world, other), logged, guesses) == pages_of(world, logged, guesses)
}
