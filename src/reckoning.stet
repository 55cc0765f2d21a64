// Turns the crews' days into leagues, as well as the mapmaker can without seeing the coast.
import ./chart { Chart, fits }
import ./crews { Crew, habits }
import ./world { World }

// Positions are in small parts of a league, so that moving one to keep the order hardly shows.
pub const parts_per_league = 100

// A point in a crew's account whose position is known already.
data Fix { quarter_days: Int, position: Int }

// Returns a position for each sighting. A crew that's tied to no earlier one is taken to have made
// the usual speed for its rig. Each tie pins its account there, and the rest stretches to fit.
pub fn positions(world: World, chart: Chart) -> List<Int> {
  claim fits(chart.tellers, chart.identifications, result)

  leaders = chart.leaders()
  var guesses = world.stories().map(at => {
    if world.is_from_log(at) { world.place_of(at).leagues * parts_per_league } else { 0 }
  })

  for crew in Crew.all {
    told = world.told_by(crew)
    fixes = told.filter(at => leaders[at] != at).map(at => {
      Fix { quarter_days: world.sightings[at].quarter_days, position: guesses[leaders[at]] }
    })

    for at in told {
      guesses[at] = reckon(crew, fixes, world.sightings[at].quarter_days)
    }
  }

  chart.lay_out(guesses)
}

fn reckon(crew: Crew, fixes: [Fix], quarter_days: Int) -> Int {
  previous = fixes.last_where(fix => fix.quarter_days < quarter_days)
    else Fix { quarter_days: 0, position: 0 }
  sailed = quarter_days - previous.quarter_days

  // Beyond the last fix, the speed so far is a worse guess than the rig's. A fast ship's first leg
  // is so short that rounding it to a quarter day can halve its speed.
  next = fixes.first_where(fix => fix.quarter_days >= quarter_days)
    else return previous.position + sailed * habits(crew).leagues_per_day * parts_per_league / 4
  leg = next.quarter_days - previous.quarter_days
  previous.position + (next.position - previous.position) * sailed / leg
}

test "days are scaled between the fixes, and beyond them at the rig's usual speed" {
  expect reckon(:fishers, [], 8) == 1400
  fixes = [Fix { quarter_days: 4, position: 1000 }, Fix { quarter_days: 8, position: 4000 }]
  expect [2, 4, 6, 8, 10].map(time => reckon(:fishers, fixes, time))
    == [500, 1000, 2500, 4000, 4350]
}
