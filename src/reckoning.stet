// Turns the crews' days into leagues, as well as the mapmaker can without seeing the coast.
import ./chart { Chart, fits, is_chart_of }
import ./coast { parts_per_league }
import ./crews { Crew, habits }
import ./layout { has_room, lay_out_around }
import ./witness { Witness }
import ./world { World }

// A point in a crew's account whose position is known already.
data Fix { quarter_days: Int, position: Int }

pub spec fn has_log_exact(world: World, positions: [Int]) -> Bool {
  every at, position in positions {
    if world.sightings.get(at) is some(told) and told.witness() is :log {
      position == world.coast.places[told.place].leagues * parts_per_league
    }
  }
}

// Returns a position for each sighting. A crew that's tied neither to the log nor to an earlier
// crew is taken to have made the usual speed for its rig. Each tie pins its account there, and the
// rest stretches to fit. A row of the log that isn't joined has no bearing on any crew's position.
pub fn positions(world: World, chart: Chart) -> List<Int> {
  claim fits(chart.witnesses, chart.identifications, result)
  claim if is_chart_of(world, chart) { has_log_exact(world, result) }

  // An entry's position is settled by the first witness to tell of it, and is kept under its
  // leader.
  leaders = chart.leaders()
  var settled: List<Int?> = List.filled(leaders.size, none)
  var guesses = List.filled(world.sightings.size, 0)

  // The log goes first, since its leagues are true.
  for at, sighting in world.sightings {
    invariant guesses.size == world.sightings.size and has_log_exact(world, guesses[..at])

    if sighting.source is :log(leagues) {
      guesses[at] = leagues * parts_per_league
      settled[leaders[at]] = guesses[at]
    }
  }

  // Then each crew is reckoned from those of its entries that are settled, and settles the rest.
  for crew in Crew.all {
    invariant guesses.size == world.sightings.size and has_log_exact(world, guesses)

    account = world.account_of(crew)
    fixes = account.filter_map(((at, recalled)) => {
      Fix { quarter_days: recalled.quarter_days, position: try settled[leaders[at]] }
    })

    for (at, recalled) in account {
      guesses[at] = reckon(crew, fixes, recalled.quarter_days)
      if settled[leaders[at]] is none { settled[leaders[at]] = guesses[at] }
    }
  }

  // This is what the world's `max_sightings` is for.
  prove if is_chart_of(world, chart) { has_room(chart.witnesses, guesses, Witness.log.number()) }
  lay_out_around(chart, guesses, Witness.log.number())
}

fn reckon(crew: Crew, fixes: [Fix], quarter_days: Int) -> Int {
  previous = fixes.last_where(fix => fix.quarter_days < quarter_days)
    else Fix { quarter_days: 0, position: 0 }
  sailed = quarter_days - previous.quarter_days

  // Beyond the last fix, the speed so far is a worse guess than the rig's. A fast ship's first leg
  // is so short that rounding it to a quarter day can halve its speed.
  next = fixes.first_where(fix => fix.quarter_days >= quarter_days)
    else return previous.position + sailed * habits(crew).leagues_per_day * parts_per_league / 4
  leg = next.quarter_days - previous.quarter_days
  previous.position + (next.position - previous.position) * sailed / leg
}

test "days are scaled between the fixes, and beyond them at the rig's usual speed" {
  expect reckon(:fishers, [], 8) == 1400
  fixes = [Fix { quarter_days: 4, position: 1000 }, Fix { quarter_days: 8, position: 4000 }]
  expect [2, 4, 6, 8, 10].map(time => reckon(:fishers, fixes, time))
    == [500, 1000, 2500, 4000, 4350]
}
