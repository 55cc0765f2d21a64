// The terms that the claims about a voyage are written in. None of this is ever run.
part of voyage

// The claims' own word for a mishap, so that a slip in `is_mishap` can't change them too.
spec fn Event.is_harm(self) -> Bool {
  self is :misled(_, _) | :unrecognized(_) | :unwarned(_) | :thirsted
}

spec fn harms_before(happenings: [Happening], place: Int) -> Int {
  happenings.count(each => each.place < place and each.event.is_harm())
}

// The last place that the ship passed.
pub spec fn Voyage.reached(self, world: World) -> Int {
  if @outcome is :turned_back(place) { place } else { world.coast.places.size - 1 }
}

// Whether the casks were filled on this side of the cape, at this place or before it.
spec fn has_watered(world: World, happenings: [Happening], place: Int) -> Bool {
  any each in happenings {
    each.event is :watered(_)
      and each.place <= place
      and (each.place <= world.coast.cape) == (place <= world.coast.cape)
  }
}

spec fn has_thirsted(happenings: [Happening], place: Int) -> Bool {
  any each in happenings { each.place == place and each.event is :thirsted }
}

spec fn goes_dry(world: World, happenings: [Happening], place: Int) -> Bool {
  (place == world.coast.cape or place == world.coast.places.size - 1)
    and not has_watered(world, happenings, place)
}

spec fn is_about(world: World, entry: Entry, place: Int) -> Bool {
  any at in entry.sightings { world.is_at(at, place) }
}

// Whether the entry gives this place's kind and landmark, whichever sightings those came from.
pub spec fn identifies(world: World, entry: Entry, place: Int) -> Bool {
  real = world.coast.places.get(place) else return false
  (any at in entry.sightings { world.is_of_kind(at, real.kind) })
    and any note in entry.notes { note.detail is :landmark(mark) and mark == real.mark }
}

pub spec fn is_heeded(world: World, entries: [Entry], place: Int, warning: Warning) -> Bool {
  any entry in entries { identifies(world, entry, place) and entry.gives(warning) }
}

pub spec fn has_warning(world: World, entries: [Entry], place: Int) -> Bool {
  any warning: Warning { is_heeded(world, entries, place, warning) }
}

pub spec fn promises_water(world: World, entries: [Entry], place: Int) -> Bool {
  any entry in entries {
    identifies(world, entry, place) and any note in entry.notes { note.detail is :water(true) }
  }
}

spec fn promises_water_by(world: World, entries: [Entry], place: Int, sighting: Size) -> Bool {
  any entry in entries {
    identifies(world, entry, place)
      and any note in entry.notes { note.sighting == sighting and note.detail is :water(true) }
  }
}

// Whether a report is true, both of the real place and of the guide.
spec fn is_true(world: World, entries: [Entry], place: Size, event: Event) -> Bool {
  real = world.coast.places.get(place) else return false
  match event {
    :warned(warning) => real.danger == warning.danger
      and is_heeded(world, entries, place, warning)
      and every other: Warning {
        if is_heeded(world, entries, place, other) { other.danger == warning.danger }
      }
    :misled(danger, warning) => real.danger == danger
      and warning.danger != danger
      and is_heeded(world, entries, place, warning)
    :unrecognized(warning) => real.danger == warning.danger
      and world.is_at(warning.sighting, place)
      and (any entry in entries { entry.gives(warning) })
      and not has_warning(world, entries, place)
    :unwarned(danger) => real.danger == danger
      and not has_warning(world, entries, place)
      and every entry in entries {
        every warning: Warning {
          if entry.gives(warning) { not world.is_at(warning.sighting, place) }
        }
      }
    :false_alarm(warning) => real.danger is none and is_heeded(world, entries, place, warning)
    :watered(promised) => real.has_spring and promises_water_by(world, entries, place, promised)
    :found_dry(promised) =>
      not real.has_spring and promises_water_by(world, entries, place, promised)
    :muddled(here, elsewhere) => world.is_at(here, place)
      and not world.is_at(elsewhere, place)
      and any entry in entries { entry.sightings.has(here) and entry.sightings.has(elsewhere) }
    :repeated(here, times) => world.is_at(here, place)
      and times > 1
      and times == entries.count(entry => is_about(world, entry, place))
    // This depends on the places before, so `sail` has a claim of its own for it.
    :thirsted => true
  }
}

spec fn Event.meets_danger(self) -> Bool {
  self is :warned(_) | :misled(_, _) | :unrecognized(_) | :unwarned(_)
}

// Whether the happenings have this place's danger, any spring that the guide led to, and any repeat
// of it.
spec fn covers(world: World, entries: [Entry], happenings: [Happening], place: Int) -> Bool {
  real = world.coast.places.get(place) else return false
  (if real.danger is not none {
    any each in happenings { each.place == place and each.event.meets_danger() }
  })
    and (if entries.count(entry => is_about(world, entry, place)) > 1 {
      any each in happenings { each.place == place and each.event is :repeated(_, _) }
    })
    and if real.has_spring and promises_water(world, entries, place) {
      any each in happenings { each.place == place and each.event is :watered(_) }
    }
}

// `about_here` are all the entries that have a sighting of the place.
spec fn is_fault(world: World, about_here: [Entry], place: Int, event: Event) -> Bool {
  match event {
    :muddled(here, elsewhere) => world.is_at(here, place)
      and not world.is_at(elsewhere, place)
      and any entry in about_here { entry.sightings.has(here) and entry.sightings.has(elsewhere) }
    :repeated(here, times) => world.is_at(here, place) and times > 1 and times == about_here.size
    else => false
  }
}

spec fn is_one_place(world: World, entry: Entry) -> Bool {
  every a in entry.sightings {
    every b in entry.sightings {
      a < world.sightings.size and world.is_at(b, world.sightings[a].place)
    }
  }
}

// Whether the guide has this place in one entry at most, and warns of its danger by its landmark.
spec fn is_right_at(world: World, entries: [Entry], place: Int) -> Bool {
  real = world.coast.places.get(place) else return false
  entries.count(entry => is_about(world, entry, place)) <= 1
    and if real.danger is not none { has_warning(world, entries, place) }
}

spec fn Event.is_welcome(self) -> Bool { self is :warned(_) | :watered(_) }

// Whether the guide leads a ship to a real spring on this place's side of the cape.
pub spec fn leads_to_water(world: World, entries: [Entry], place: Int) -> Bool {
  any at, real in world.coast.places {
    real.has_spring
      and promises_water(world, entries, at)
      and (at <= world.coast.cape) == (place <= world.coast.cape)
  }
}

// A right guide has no two places as one and no place twice, warns of every danger, and leads to
// water on both sides of the cape.
pub spec fn is_right(world: World, entries: [Entry]) -> Bool {
  (every entry in entries { is_one_place(world, entry) })
    and (every place in 0..world.coast.places.size { is_right_at(world, entries, place) })
    and leads_to_water(world, entries, world.coast.cape)
    and leads_to_water(world, entries, world.coast.places.size - 1)
}
