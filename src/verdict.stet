// What a captain makes of a voyage. None of this changes what happened on it, or who wins.
import ./coast { Topic }
import ./guide { Entry, Warning, is_faithful }
import ./voyage {
  Happening, Voyage, has_warning, identifies, is_heeded, is_right, leads_to_water, promises_water,
  sail,
}
import ./world { World, can_tell }

// What's wrong with a guide's order and leagues. Each Size is an entry's position in it.
pub data Corrections {
  reversed: List<Size>,  // these are really beyond the entry that follows them
  farthest_off: Size?,   // none if all the leagues are exact
}

pub type Verdict =
  | turned_back
  | turned_back_blameless
  | battered
  | unharmed
  | corrected(Corrections)
  | perfect

// The `known` sightings are those of the crews in port and of the log, when the ship sailed.
pub fn judge(world: World, known: [Size], entries: [Entry], voyage: Voyage) -> Verdict {
  match voyage.outcome {
    :turned_back(_) => {
      mishaps = voyage.happenings.filter(each => each.event.is_mishap())
      is_blameless = mishaps.all(each => excuse(world, known, each) is not none)
      if is_blameless { :turned_back_blameless } else { :turned_back }
    }
    :battered => :battered
    :unharmed => :unharmed
    :faultless => {
      found = Corrections {
        reversed: reversed(world, entries),
        farthest_off: farthest_off(world, entries),
      }

      if found.reversed.is_empty() and found.farthest_off is none {
        :perfect
      } else {
        :corrected(found)
      }
    }
  }
}

// What neither a crew in port nor the log could have told the player.
pub type Excuse = danger | landmark | spring

// Only a mishap can have an excuse, and it makes no difference what the player asked.
pub fn excuse(world: World, known: [Size], happening: Happening) -> Excuse? {
  if not happening.event.is_mishap() { return none }
  met = known.map(at => world.sightings[at])
  if happening.event is :thirsted {
    cape = world.coast.cape
    for at, place in world.coast.places {
      is_on_the_way = place.has_spring and (at <= cape) == (happening.place <= cape)
      if is_on_the_way and can_tell(met, at, :water) and can_tell(met, at, :landmark) {
        return none
      }
    }

    return :spring
  }

  if not can_tell(met, happening.place, :danger) { return :danger }
  if can_tell(met, happening.place, :landmark) { none } else { :landmark }
}

fn reversed(world: World, entries: [Entry]) -> List<Size> {
  claim result.is_empty() == every later in 0..entries.size {
    every earlier in 0..later { entries[earlier].place(world) <= entries[later].place(world) }
  }

  var found = List<Size>()
  for at in 1..entries.size {
    if entries[at - 1].place(world) > entries[at].place(world) { found.push(at - 1) }
  }

  found
}

// On a tie, this is the earliest.
fn farthest_off(world: World, entries: [Entry]) -> Size? {
  errors = entries.map(entry => (entry.leagues - entry.real_leagues(world)).abs())
  worst = try errors.find_max_by(error => error)
  if errors[worst] == 0 { none } else { worst }
}

// Whether every sighting in the guide is at its true leagues, and in its true order with every
// other.
spec fn is_exact(world: World, entries: [Entry]) -> Bool {
  (every entry in entries {
    every at in entry.sightings {
      at < world.sightings.size
        and world.coast.places[world.sightings[at].place].leagues == entry.leagues
    }
  })
    and every later in 0..entries.size {
      every earlier in 0..later {
        every a in entries[earlier].sightings {
          every b in entries[later].sightings {
            world.sightings[a].place <= world.sightings[b].place
          }
        }
      }
    }
}

// A captain never calls a guide perfect when its order or its leagues are wrong, or anything else.
pub proof fn is_perfect_just_when_exact(world: World, known: [Size], entries: [Entry]) {
  require is_faithful(world, entries)

  claim if sail(world, entries) returns voyage
      and judge(world, known, entries, voyage) returns verdict {
    (verdict is :perfect) == (is_right(world, entries) and is_exact(world, entries))
  }

  voyage.is_faultless_just_when_right(world, entries)
}

// Whether this is the guide of a player who has asked the crews in port everything, and has joined
// just the sightings that are of one place, the log's included.
spec fn is_best(world: World, known: [Size], entries: [Entry]) -> Bool {
  (every at in known { at < world.sightings.size })
    and is_faithful(world, entries)
    and (every at in known {
      any entry in entries { entry.sightings.has(at) }
    })
    and every entry in entries {
      every at in entry.sightings {
        known.has(at)
          and (every other in known {
            entry.sightings.has(other)
              == (world.sightings[other].place == world.sightings[at].place)
          })
          and every topic: Topic {
            world.sightings[at].witness().notices(topic)
              == any note in entry.notes { note.sighting == at and note.topic == topic }
          }
      }
    }
}

// A mishap is excused just when the best guide that the witnesses allowed has no advice to avoid
// it.
pub proof fn is_excused_just_when_unavoidable(
  world: World,
  known: [Size],
  best: [Entry],
  mishap: Happening,
) {
  require is_best(world, known, best), mishap.event.is_mishap()
  require mishap.place < world.coast.places.size
  require mishap.event is :thirsted or world.coast.places[mishap.place].danger is not none

  claim if excuse(world, known, mishap) returns found {
    (found is none)
      == if mishap.event is :thirsted {
        leads_to_water(world, best, mishap.place)
      } else {
        has_warning(world, best, mishap.place)
      }
  }

  if mishap.event is :thirsted {
    prove every at, real in world.coast.places {
      if real.has_spring and is_chartable(world, known, at, :water) {
        promises_water(world, best, at)
      }
    } by {
      best_gives_all_that_is_told(world, known, best, at, :water)
    }
  } else {
    best_gives_all_that_is_told(world, known, best, mishap.place, :danger)
    prove every entry in best {
      every note in entry.notes {
        if identifies(world, entry, mishap.place) and note.detail is :danger(some(danger)) {
          is_heeded(world, best, mishap.place, Warning { danger, sighting: note.sighting })
        }
      }
    }
  }
}

spec fn is_chartable(world: World, known: [Size], place: Int, topic: Topic) -> Bool {
  is_told(world, known, place, topic) and is_told(world, known, place, :landmark)
}

spec fn is_told(world: World, known: [Size], place: Int, topic: Topic) -> Bool {
  any at in known {
    world.is_at(at, place) and world.sightings[at].witness().notices(topic)
  }
}

proof fn best_gives_all_that_is_told(
  world: World,
  known: [Size],
  best: [Entry],
  place: Int,
  topic: Topic,
) {
  require is_best(world, known, best)

  claim if is_chartable(world, known, place, topic) {
    any entry in best {
      identifies(world, entry, place)
        and any note in entry.notes { note.topic == topic and world.is_at(note.sighting, place) }
    }
  }
}
