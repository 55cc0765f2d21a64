import random
import ./chart { Chart }
import ./coast { Topic }
import ./notebook { Answers }
import ./sitting { told_by_crews, last_place }

fn asking(world: World, topics: [Topic]) -> Answers {
  var answers = Answers.new()
  for at in 0..world.sightings.size {
    for topic in topics { answers.add(at, topic) }
  }

  answers
}

// No identification here may be refused, since they're all true.
fn true_chart(world: World) -> Chart {
  var drawn = Chart.of(world)
  for at in told_by_crews(world) {
    place = world.sightings[at].place
    if world.sightings[..at].find_where(each => each.place == place) is some(first) {
      drawn.identify(first, at)
    }
  }

  drawn
}

fn sailed(world: World, drawn: Chart, topics: [Topic]) -> Voyage {
  sail(world, guide.compose(world, drawn, asking(world, topics), told_by_crews(world)))
}

test "a right guide gets the ship through" (seed: Int) {
  real = world.generate(seed)
  voyage = sailed(real, true_chart(real), Topic.all)
  expect voyage.outcome == :faultless
  for at, place in real.coast.places {
    if place.danger is some(danger) {
      expect voyage.happenings.any(
        each => each.place == at and each.event is :warned(by) and by.danger == danger
      )
    }
  }
}

test "neither questions nor identifications are enough alone" (seed: Int) {
  real = world.generate(seed)
  expect sailed(real, Chart.of(real), Topic.all).outcome is :turned_back(_)
  expect sailed(real, true_chart(real), []).outcome is :turned_back(_)
  expect sailed(real, true_chart(real), [:danger, :water]).outcome is :turned_back(_)
}

test "without water the ship arrives, but goes thirsty twice" (seed: Int) {
  real = world.generate(seed)
  voyage = sailed(real, true_chart(real), [:landmark, :danger])
  expect voyage.outcome == :battered
  expect voyage.happenings.filter(each => each.event.is_mishap()) == [
    Happening { place: real.coast.cape, event: :thirsted },
    Happening { place: last_place, event: :thirsted },
  ]
}

test "a guide is faultless only if it has every place once, and no two as one" (
  seed: Int,
  undone: u8?,
  guesses: List<(u8, u8)>,
) {
  real = world.generate(seed)
  var drawn = true_chart(real)
  if undone is some(choice) { _ = drawn.undo(Int(choice) % drawn.identifications.size) }
  count = told_by_crews(real).size
  for (a, b) in guesses {
    drawn.identify(Int(a) % count, Int(b) % count) catch _ {}
  }

  leaders = drawn.leaders()
  is_right = every a, first in real.sightings[..count] {
    every b, second in real.sightings[..count] {
      (leaders[a] == leaders[b]) == (first.place == second.place)
    }
  }

  voyage = sailed(real, drawn, Topic.all)
  expect (voyage.outcome == :faultless) == is_right

  expect_true_reports(real, leaders, voyage)
}

test "the captain's reports are true of a guide that's all guesswork" (
  seed: Int,
  asks_dangers: Bool,
) {
  real = world.generate(seed)
  var drawn = Chart.of(real), rng = random.new(seed)
  count = told_by_crews(real).size
  for _ in 0..100 {
    drawn.identify(rng.below(count), rng.below(count)) catch _ {}
  }

  topics: List<Topic> = if asks_dangers { Topic.all.list() } else { [:landmark, :water] }
  expect_true_reports(real, drawn.leaders(), sailed(real, drawn, topics))
}

fn expect_true_reports(real: World, leaders: [Size], voyage: Voyage) {
  for happening in voyage.happenings {
    place = real.coast.places[happening.place]
    match happening.event {
      :warned(warning) | :unrecognized(warning) => expect place.danger == warning.danger
      :misled(danger, heeded) => expect place.danger == danger and heeded.danger != danger
      :unwarned(danger) => expect place.danger == danger
      :false_alarm(_) => expect place.danger is none
      :watered(_) => expect place.has_spring
      :found_dry(_) => expect not place.has_spring
      :muddled(here, elsewhere) => {
        expect leaders[here] == leaders[elsewhere]
        expect real.sightings[here].place == happening.place
        expect real.sightings[elsewhere].place != happening.place
      }
      :repeated(here, entries) =>
        expect real.sightings[here].place == happening.place and entries > 1
      :thirsted => {}
    }
  }
}

fn events_after(first: Str, second: Str) -> List<Event> {
  real = world.generate(1)
  codes = real.sightings.map(sighting => sighting.code())
  var drawn = Chart.of(real)
  drawn.identify(
    codes.find(first) else panic("no such code"),
    codes.find(second) else panic("no such code"),
  )
  sailed(real, drawn, Topic.all).happenings.map(each => each.event)
}

test "a wrong identification carries a warning to the wrong place" {
  // On coast 1, A2 has a tide race. A5 and B1 are the next headland, which has squalls.
  of_a2 = Warning { danger: :tide_race, sighting: 1 }
  expect events_after("A5", "B1").has(:warned(Warning { danger: :squalls, sighting: 4 }))
  expect events_after("A2", "B1").has(:misled(:squalls, of_a2))
  expect events_after("A2", "B1").has(:muddled(1, 20))
  expect events_after("A2", "B1").has(:unrecognized(of_a2))
  expect events_after("A2", "F2").has(:false_alarm(of_a2))
}

// Sails coast 1 with a right guide, but with no word of what's at some of the fishers' places.
// The dangers are at A2, A5, A10, A12, A14 (the cape) and A16, and the springs at A10, A11, A16
// and A19.
fn sailed_without(dangers: [Int], springs: [Int]) -> Voyage {
  real = world.generate(1)
  var answers = Answers.new()
  for at, sighting in real.sightings {
    answers.add(at, :landmark)
    if not dangers.any(number => place_of_a(number) == sighting.place) { answers.add(at, :danger) }

    if not springs.any(number => place_of_a(number) == sighting.place) { answers.add(at, :water) }
  }

  sail(real, guide.compose(real, true_chart(real), answers, told_by_crews(real)))
}

const fishers_places: List<Size> = world.generate(1).sightings[..20].map(each => each.place)

fn place_of_a(number: Int) -> Size { fishers_places[number - 1] }

fn thirsty_places(voyage: Voyage) -> List<Size> {
  voyage.happenings.filter(each => each.event is :thirsted).map(each => each.place)
}

test "the casks have to be filled on each side of the cape, and once is enough" {
  expect sailed_without([], [10, 19]).outcome == :faultless
  expect sailed_without([], [11, 16]).outcome == :faultless
  expect thirsty_places(sailed_without([], [16, 19])) == [last_place]
  expect thirsty_places(sailed_without([], [10, 11])) == [place_of_a(14)]
}

test "the ship goes on after three mishaps, and turns back at the fourth" {
  expect sailed_without([2, 5, 10], []).outcome == :battered
  expect sailed_without([2, 5, 10, 12], []).outcome == :turned_back(place_of_a(12))
  expect sailed_without([2, 5, 10, 16], []).outcome == :turned_back(place_of_a(16))
  expect sailed_without([2, 5, 10], [10, 11]).outcome == :turned_back(place_of_a(14))
  expect sailed_without([2, 5, 10, 12, 14, 16], []).happenings
    .all(each => each.place <= place_of_a(12))
}

test "a ship whose fourth mishap is at the last place has already arrived" {
  voyage = sailed_without([2, 5, 10], [16, 19])
  expect voyage.happenings.count(each => each.event.is_mishap()) == 4
    and voyage.outcome == :battered
}

test "an entry with two places in it is reported at the one that most of it is about" {
  real = world.generate(1)
  var drawn = Chart.of(real)
  drawn.identify(1, 20)   // A2 and B1, which are two headlands
  drawn.identify(20, 24)  // B1 and C2, which are both the second
  muddles = sailed(real, drawn, Topic.all).happenings.filter(each => each.event is :muddled(_, _))
  expect muddles == [Happening { place: place_of_a(5), event: :muddled(20, 1) }]
}
