// The terms that the claims about a voyage are written in. None of this is ever run.
part of voyage

// The claims' own word for a mishap, so that a slip in `is_mishap` can't change them too.
spec fn Event.is_harm(self) -> Bool {
  self is :misled(_, _) | :unrecognized(_) | :unwarned(_) | :thirsted
}

spec fn harms_before(log: [Happening], place: Int) -> Int {
  log.count(each => each.place < place and each.event.is_harm())
}

// The last place that the ship passed.
spec fn Voyage.reached(self, world: World) -> Int {
  if @outcome is :turned_back(place) { place } else { world.coast.places.size - 1 }
}

// Whether the casks were filled on this side of the cape, at this place or before it.
spec fn has_watered(world: World, log: [Happening], place: Int) -> Bool {
  any each in log {
    each.event is :watered(_)
      and each.place <= place
      and (each.place <= world.coast.cape) == (place <= world.coast.cape)
  }
}

spec fn has_thirsted(log: [Happening], place: Int) -> Bool {
  any each in log { each.place == place and each.event is :thirsted }
}

spec fn goes_dry(world: World, log: [Happening], place: Int) -> Bool {
  (place == world.coast.cape or place == world.coast.places.size - 1)
    and not has_watered(world, log, place)
}
