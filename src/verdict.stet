// What a captain makes of a voyage. None of this changes what happened on it, or who wins.
import ./guide { Entry, is_faithful }
import ./voyage { Voyage, is_right, sail }
import ./world { World }

// What's wrong with a guide's order and leagues. Each Size is an entry's position in it.
pub data Corrections {
  reversed: List<Size>,  // these are really beyond the entry that follows them
  farthest_off: Size?,   // none if all the leagues are exact
}

pub type Verdict = turned_back | battered | unharmed | corrected(Corrections) | perfect

pub fn judge(world: World, entries: [Entry], voyage: Voyage) -> Verdict {
  match voyage.outcome {
    :turned_back(_) => :turned_back
    :battered => :battered
    :unharmed => :unharmed
    :faultless => {
      found = Corrections {
        reversed: reversed(world, entries),
        farthest_off: farthest_off(world, entries),
      }

      if found.reversed.is_empty() and found.farthest_off is none {
        :perfect
      } else {
        :corrected(found)
      }
    }
  }
}

fn reversed(world: World, entries: [Entry]) -> List<Size> {
  claim result.is_empty() == every later in 0..entries.size {
    every earlier in 0..later { entries[earlier].place(world) <= entries[later].place(world) }
  }

  var found = List<Size>()
  for at in 1..entries.size {
    if entries[at - 1].place(world) > entries[at].place(world) { found.push(at - 1) }
  }

  found
}

// On a tie, this is the earliest.
fn farthest_off(world: World, entries: [Entry]) -> Size? {
  errors = entries.map(entry => (entry.leagues - entry.real_leagues(world)).abs())
  worst = try errors.find_max_by(error => error)
  if errors[worst] == 0 { none } else { worst }
}

// Whether every story in the guide is at its true leagues, and in its true order with every other.
spec fn is_exact(world: World, entries: [Entry]) -> Bool {
  (every entry in entries {
    every at in entry.sightings {
      at < world.sightings.size
        and world.coast.places[world.sightings[at].place].leagues == entry.leagues
    }
  })
    and every later in 0..entries.size {
      every earlier in 0..later {
        every a in entries[earlier].sightings {
          every b in entries[later].sightings {
            world.sightings[a].place <= world.sightings[b].place
          }
        }
      }
    }
}

// A captain never calls a guide perfect when its order or its leagues are wrong, or anything else.
pub proof fn is_perfect_just_when_exact(world: World, entries: [Entry]) {
  require is_faithful(world, entries)

  claim if sail(world, entries) returns voyage and judge(world, entries, voyage) returns verdict {
    (verdict is :perfect) == (is_right(world, entries) and is_exact(world, entries))
  }

  voyage.is_faultless_just_when_right(world, entries)
}
