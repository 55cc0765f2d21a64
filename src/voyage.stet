// Sails a guide against the real shore.
part voyage_terms

import ./coast { Danger }
import ./guide { Entry, Warning, is_faithful }
import ./world { World }

// The captain turns back at this many mishaps.
const mishap_limit = 4

// Where a case holds a Size, it's the number of a sighting.
pub type Event =
  | warned(Warning)
  | misled(Danger, heeded: Warning)
  | unrecognized(Warning)  // the warning is in an entry without this landmark
  | unwarned(Danger)
  | false_alarm(Warning)
  | watered(Size)
  | found_dry(Size)
  | thirsted
  | muddled(here: Size, elsewhere: Size)  // one entry has two places in it
  | repeated(here: Size, entries: Int)    // one place has several entries

pub fn Event.is_mishap(self) -> Bool {
  match self {
    :misled(_, _) | :unrecognized(_) | :unwarned(_) | :thirsted => true
    :warned(_) | :false_alarm(_) | :watered(_) | :found_dry(_) | :muddled(_, _) | :repeated(_, _) =>
      false
  }
}

pub data Happening { place: Size, event: Event }

pub type Outcome = turned_back(place: Size) | battered | unharmed | faultless

pub data Voyage { happenings: List<Happening>, outcome: Outcome }

pub fn sail(world: World, entries: [Entry]) -> Voyage {
  proved require is_faithful(world, entries)

  // All that's reported is true, and no danger that was passed is left out.
  claim every each in result.happenings { is_true(world, entries, each.place, each.event) }
  claim every place in 0..=result.reached(world) {
    covers(world, entries, result.happenings, place)
  }

  // The ship turns back at the fourth mishap, unless it has arrived, and sees nothing beyond.
  claim every each in result.happenings { each.place <= result.reached(world) }
  claim harms_before(result.happenings, result.reached(world)) < 4
  claim if result.outcome is :turned_back(place) {
    place < world.coast.places.size - 1 and harms_before(result.happenings, place + 1) >= 4
  }

  // It's called unharmed just when it is.
  claim (result.outcome is :unharmed | :faultless)
    == every each in result.happenings { not each.event.is_harm() }

  // It's called faultless just when there's nothing to report but good advice, and then no entry
  // has two places in it.
  claim (result.outcome is :faultless)
    == every each in result.happenings { each.event.is_welcome() }
  claim if result.outcome is :faultless {
    every entry in entries { is_one_place(world, entry) }
  }

  // The crew go thirsty at the end of each half of the way that had no water, and nowhere else.
  claim every place in 0..=result.reached(world) {
    has_thirsted(result.happenings, place) == goes_dry(world, result.happenings, place)
  }

  var happenings = List<Happening>(), has_water = false
  last = world.coast.places.size - 1
  for place in 0..world.coast.places.size {
    invariant every each in happenings { each.place < place }
    invariant (any each in happenings { each.event is :muddled(_, _) }) or every entry in entries {
      if main_place(world, entry) is some(main) and main < place { is_one_place(world, entry) }
    }

    invariant every passed in 0..place { covers(world, entries, happenings, passed) }
    invariant harms_before(happenings, min(place, last)) < 4
    invariant if place <= last { has_water == has_watered(world, happenings, place) }
    invariant every passed in 0..place {
      has_thirsted(happenings, passed) == goes_dry(world, happenings, passed)
    }

    var events = pass(world, entries, place)

    // The casks have to be filled once on each side of the cape.
    if events.any(event => event is :watered(_)) { has_water = true }
    if place == world.coast.cape or place == last {
      if not has_water { events.push(:thirsted) }
      has_water = false
    }

    spec before = happenings
    happenings.append(events.map(event => Happening { place, event }))
    prove every event in events {
      any each in happenings { each.place == place and each.event == event }
    }

    prove covers(world, entries, happenings, place)
    prove harms_before(happenings, place) == harms_before(before, place)
    prove has_watered(world, happenings, place)
      == (has_watered(world, before, place) or any event in events { event is :watered(_) })
    prove has_thirsted(happenings, place) == any event in events { event is :thirsted }

    if place < last and happenings.count(each => each.event.is_mishap()) >= mishap_limit {
      return Voyage { happenings, outcome: :turned_back(place) }
    }
  }

  outcome: Outcome = if happenings.any(each => each.event.is_mishap()) {
    :battered
  } else if happenings.all(each => each.event is :warned(_) | :watered(_)) {
    :faultless
  } else {
    :unharmed
  }

  Voyage { happenings, outcome }
}

// A right guide gets the ship through, and no other is ever faultless.
pub proof fn is_faultless_just_when_right(world: World, entries: [Entry]) {
  require is_faithful(world, entries)

  claim if sail(world, entries) returns voyage {
    (voyage.outcome is :faultless) == is_right(world, entries)
  }

  if sail(world, entries) returns voyage {
    if is_right(world, entries) {
      prove every each in voyage.happenings { each.event.is_welcome() } by {
        if each.event is :thirsted {
          prove has_thirsted(voyage.happenings, each.place)
        } else {
          right_guide_is_welcome(world, entries, each.place, each.event)
        }
      }
    } else if voyage.outcome is :faultless {
      prove not has_thirsted(voyage.happenings, world.coast.cape)
      prove not has_thirsted(voyage.happenings, world.coast.places.size - 1)
    }
  }
}

proof fn right_guide_is_welcome(world: World, entries: [Entry], place: Size, event: Event) {
  require is_faithful(world, entries), is_right(world, entries)
  require is_true(world, entries, place, event), event is not :thirsted

  claim event.is_welcome()

  prove is_right_at(world, entries, place)
}

fn pass(world: World, entries: [Entry], place: Size) -> List<Event> {
  proved require is_faithful(world, entries)

  claim every event in result {
    event is not :thirsted and is_true(world, entries, place, event)
  }

  claim if world.coast.places[place].danger is not none {
    any event in result { event.meets_danger() }
  }

  claim if world.coast.places[place].has_spring and promises_water(world, entries, place) {
    any event in result { event is :watered(_) }
  }

  claim if entries.count(entry => is_about(world, entry, place)) > 1 {
    any event in result { event is :repeated(_, _) }
  }

  claim (any event in result { event is :muddled(_, _) }) or every entry in entries {
    if main_place(world, entry) == place { is_one_place(world, entry) }
  }

  real = world.coast.places[place]
  about_here = entries_about(world, entries, place)
  recognized = recognized_at(world, entries, place)

  var events = List<Event>()
  heeded = warnings_in(recognized)
  due = warnings_in(about_here).filter(warning => world.sightings[warning.sighting].place == place)
  prove every warning: Warning {
    heeded.has(warning) == is_heeded(world, entries, place, warning)
  }

  // Every warning in the guide that's really about this place is due.
  prove every entry in entries {
    every warning: Warning {
      if entry.gives(warning) and world.is_at(warning.sighting, place) {
        about_here.has(entry) and due.has(warning)
      }
    }
  }

  // The crews tell the truth, so each of those is of the real danger.
  prove every warning in due { real.danger == warning.danger }
  if meet(real.danger, heeded, due) is some(event) {
    prove is_true(world, entries, place, event)
    events.push(event)
  }

  spring = first_spring(recognized)
  if spring is some(promised) {
    events.push(if real.has_spring { :watered(promised) } else { :found_dry(promised) })
  }

  prove if real.danger is not none { events.size > 0 and events[0].meets_danger() }

  found = faults(world, about_here, place)
  prove every event in found {
    event is not :thirsted and is_true(world, entries, place, event)
  }

  events + found
}

fn entries_about(world: World, entries: [Entry], place: Size) -> List<Entry> {
  claim identical(result, entries.filter(entry => is_about(world, entry, place)))

  entries.filter(entry => entry.sightings.any(at => world.sightings[at].place == place))
}

// A stranger knows a place only by its kind and landmark, and then does all that its entry says.
fn recognized_at(world: World, entries: [Entry], place: Size) -> List<Entry> {
  claim identical(result, entries.filter(entry => identifies(world, entry, place)))

  real = world.coast.places[place]
  entries.filter(entry => {
    entry.kinds(world).has(real.kind)
      and entry.notes.any(note => note.detail == :landmark(real.mark))
  })
}

fn warnings_in(entries: [Entry]) -> List<Warning> {
  claim every warning: Warning {
    result.has(warning) == any entry in entries { entry.gives(warning) }
  }

  var warnings = List<Warning>()
  for entry in entries { warnings.append(entry.warnings()) }

  warnings
}

fn first_spring(entries: [Entry]) -> Size? {
  claim (result is not none) == any entry in entries {
    any note in entry.notes { note.detail is :water(true) }
  }

  claim if result is some(promised) {
    any entry in entries {
      any note in entry.notes { note.sighting == promised and note.detail is :water(true) }
    }
  }

  for entry in entries {
    if entry.spring() is some(promised) { return promised }
  }

  none
}

// What comes of passing a place. `heeded` are the warnings that the captain took to be about it,
// and `due` are those in the guide that really are.
fn meet(real: Danger?, heeded: [Warning], due: [Warning]) -> Event? {
  // The ship is hurt just when there's a danger, and the advice is missing or at odds with it.
  claim (result is some(event) and event.is_mishap())
    == (real is some(danger)
      and (heeded.is_empty() or any each in heeded { each.danger != danger }))

  danger = real else return :false_alarm(try heeded.first())
  if heeded.first_where(each => each.danger != danger) is some(wrong) {
    return :misled(danger, wrong)
  }

  if heeded.first() is some(right) { return :warned(right) }
  if due.first() is some(missed) { :unrecognized(missed) } else { :unwarned(danger) }
}

// The captain also checks the guide's names against the shore.
fn faults(world: World, about_here: [Entry], place: Size) -> List<Event> {
  claim every event in result { is_fault(world, about_here, place, event) }
  claim if about_here.size > 1 {
    any event in result { event is :repeated(_, _) }
  }

  claim (any event in result { event is :muddled(_, _) }) or every entry in about_here {
    if main_place(world, entry) == place { is_one_place(world, entry) }
  }

  var events = List<Event>(), names = List<Size>()
  for done, entry in about_here {
    invariant names.size == done and every name in names { world.is_at(name, place) }
    invariant (any event in events { event is :muddled(_, _) })
      or every each in about_here[..done] {
        if main_place(world, each) == place { is_one_place(world, each) }
      }

    here = entry.sightings.first_where(at => world.sightings[at].place == place)
      else panic("each of these entries is about this place")
    names.push(here)

    // A muddle is reported once, at the place that most of the entry is about.
    if main_place(world, entry) != place { continue }
    if entry.sightings.first_where(at => world.sightings[at].place != place) is some(elsewhere) {
      events.push(:muddled(here, elsewhere))
    }
  }

  if names.size > 1 and names.min() is some(here) { events.push(:repeated(here, names.size)) }
  events
}

fn main_place(world: World, entry: Entry) -> Size? {
  require every at in entry.sightings { at < world.sightings.size }

  claim never panics
  claim if result is some(place) {
    is_about(world, entry, place)
  } else {
    entry.sightings.is_empty()
  }

  places = entry.sightings.map(at => world.sightings[at].place)
  places.max_by(each => places.count(other => other == each))
}
