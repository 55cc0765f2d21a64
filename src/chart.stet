// The mapmaker's decisions about which sightings are of the same place. The accounts are never
// merged or rewritten. The chart only lists identifications, and all else is worked out from that
// list, so there's nothing to repair when one is undone.
//
// Sightings are numbered from 0, and each witness's numbers rise with the distance from home.
import ./world { World }

pub data Identification { first: Size, second: Size }

pub type Chart {
  pub readonly witnesses: List<Int>,  // the number of the witness that told each sighting
  pub readonly identifications: List<Identification> = [],
  pub readonly imagined: ProofOnly<ImaginedCoast>,
}
  // There's always some coast on which all the accounts and identifications are true at once.
  claim fits(@witnesses, @identifications, @imagined.positions)

// A position on an imagined coast for each sighting.
pub spec data ImaginedCoast { positions: List<Int> }

pub spec fn fits(witnesses: [Int], identifications: [Identification], positions: [Int]) -> Bool {
  positions.size == witnesses.size
    and (every later in 0..witnesses.size {
      every earlier in 0..later {
        if witnesses[earlier] == witnesses[later] { positions[earlier] < positions[later] }
      }
    })
    and every pair in identifications {
      pair.first < witnesses.size
        and pair.second < witnesses.size
        and positions[pair.first] == positions[pair.second]
    }
}

pub type Refusal =
  | already_same
  // The chart has one of the two before the other. This is the trail that shows it.
  | out_of_order(List<Size>)

fn Chart.new(take witnesses: List<Int>) -> Chart {
  claim result.witnesses == old witnesses and result.identifications.is_empty()

  spec in_a_row = ImaginedCoast { positions: range_list(0, witnesses.size) }
  Chart { witnesses, imagined: proof_only(in_a_row) }
}

pub fn Chart.of(world: World) -> Chart {
  claim is_chart_of(world, result) and result.identifications.is_empty()

  Chart.new(world.sightings.map(sighting => sighting.witness().number()))
}

// Whether the chart has the world's sightings, each under the witness that told it.
pub spec fn is_chart_of(world: World, chart: Chart) -> Bool {
  chart.witnesses.size == world.sightings.size
    and every at, sighting in world.sightings { chart.witnesses[at] == sighting.witness().number() }
}

// The real coast fits any chart whose identifications are true. So, by the claims of
// `Desk.declare`, a player who has made no mistake is never refused a true identification.
pub proof fn the_real_coast_fits(world: World, chart: Chart) {
  require is_chart_of(world, chart)
  require every pair in chart.identifications {
    world.sightings[pair.first].place == world.sightings[pair.second].place
  }

  claim fits(chart.witnesses, chart.identifications, world.sightings.map(each => Int(each.place)))
}

pub fn Chart.is_told_before(self, earlier: Size, later: Size) -> Bool {
  earlier < later < @witnesses.size and @witnesses[earlier] == @witnesses[later]
}

pub fn Chart.is_identified(self, a: Size, b: Size) -> Bool {
  @identifications.has(Identification { first: a, second: b })
    or @identifications.has(Identification { first: b, second: a })
}

pub fn Chart.is_joined(self, sighting: Size) -> Bool {
  @identifications.any(pair => pair.first == sighting or pair.second == sighting)
}

pub spec fn is_named_in(identifications: [Identification], sighting: Size) -> Bool {
  any pair in identifications { pair.first == sighting or pair.second == sighting }
}

pub spec fn Chart.has_declared(self, a: Int, b: Int) -> Bool {
  any pair in @identifications {
    (pair.first == a and pair.second == b) or (pair.first == b and pair.second == a)
  }
}

pub spec fn Chart.is_step(self, from: Int, to: Int) -> Bool {
  0 <= from < @witnesses.size
    and 0 <= to < @witnesses.size
    and ((from < to and @witnesses[from] == @witnesses[to]) or @has_declared(from, to))
}

// A trail is a list of sightings, each of which is told before the next or identified with it. So
// it never leads back toward home.
pub spec fn Chart.is_trail(self, trail: [Size], from: Int, to: Int) -> Bool {
  trail.size > 0
    and trail[0] == from
    and trail[trail.size - 1] == to
    and (every sighting in trail { sighting < @witnesses.size })
    and every at in 1..trail.size { @is_step(trail[at - 1], trail[at]) }
}

// Whether some step of the trail is a stretch of a crew's voyage, and not an identification.
pub fn Chart.goes_onward(self, trail: [Size]) -> Bool {
  any at in 1..trail.size { @is_told_before(trail[at - 1], trail[at]) }
}

// On any coast that fits the chart, a trail ends beyond its start if it goes onward, and at its
// start if it doesn't.
pub proof fn trails_keep_order(chart: Chart, trail: [Size], from: Int, to: Int, positions: [Int]) {
  require chart.is_trail(trail, from, to), fits(chart.witnesses, chart.identifications, positions)

  claim if chart.goes_onward(trail) {
    positions[from] < positions[to]
  } else {
    positions[from] == positions[to]
  }

  if trail.size > 1 {
    trails_keep_order(chart, trail[..trail.size - 1], from, trail[trail.size - 2], positions)
  }
}

// No place is both before and after another: no trail goes onward and comes back to its start.
pub proof fn never_before_and_after(chart: Chart, trail: [Size], sighting: Int) {
  require chart.is_trail(trail, sighting, sighting)

  claim not chart.goes_onward(trail)

  trails_keep_order(chart, trail, sighting, sighting, chart.imagined.positions)
}

// No step leads from a sighting that has a trail to one that has none.
spec fn Chart.is_closed(self, trails: [List<Size>], from: Int) -> Bool {
  every to in 0..trails.size {
    if @is_step(from, to) { trails[to].size > 0 }
  }
}

// Returns a shortest trail from `start` to each sighting, or an empty list where there's none.
fn Chart.trails_from(self, start: Size) -> List<List<Size>> {
  require start < @witnesses.size

  claim result.size == @witnesses.size and result[start].size > 0
  claim every to in 0..result.size {
    if result[to].size > 0 { @is_trail(result[to], start, to) and @is_closed(result, to) }
  }

  var trails = List.filled(@witnesses.size, List<Size>())
  trails[start] = [start]
  var queue: List<Size> = [start], done = 0
  while done < queue.size {
    invariant trails.size == @witnesses.size and trails[start].size > 0 and 0 <= done <= queue.size
    invariant every each in queue { each < trails.size and trails[each].size > 0 }

    // Every trail that's been found is real, and its end is in the queue. So when the queue runs
    // out, every step from every trail has been followed.
    invariant every each in 0..trails.size {
      if trails[each].size > 0 { @is_trail(trails[each], start, each) and queue.has(each) }
    }

    invariant every at in 0..done { @is_closed(trails, queue[at]) }
    decreases queue.size - done + trails.count(trail => trail.is_empty())

    spec work = queue.size + trails.count(trail => trail.is_empty())
    from = queue[done]
    for to in 0..@witnesses.size {
      invariant trails.size == @witnesses.size and trails[start].size > 0
      invariant done < queue.size and queue[done] == from
      invariant queue.size + trails.count(trail => trail.is_empty()) == work
      invariant every each in queue { each < trails.size and trails[each].size > 0 }
      invariant every each in 0..trails.size {
        if trails[each].size > 0 { @is_trail(trails[each], start, each) and queue.has(each) }
      }

      invariant every at in 0..done { @is_closed(trails, queue[at]) }
      invariant every each in 0..to {
        if @is_step(from, each) { trails[each].size > 0 }
      }

      if trails[to].is_empty() and (@is_told_before(from, to) or @is_identified(from, to)) {
        trails[to] = trails[from] + [to]
        queue.push(to)
      }
    }

    done += 1
  }

  trails
}

// Returns a shortest trail from one sighting to the other, or an empty list if there's none.
pub fn Chart.trail(self, from: Size, to: Size) -> List<Size> { copy @trails_from(from)[to] }

// Moves every sighting that has a trail farther along the coast.
spec fn pushed_on(positions: [Int], trails: [List<Size>], distance: Int) -> [Int] {
  range_list(0, positions.size).map(at => {
    if at < trails.size and trails[at].size > 0 { positions[at] + distance } else { positions[at] }
  })
}

// Declares that two sightings are of the same place, or fails with a Refusal.
pub fn Chart.identify(edit self, first: Size, second: Size) {
  require first < @witnesses.size, second < @witnesses.size

  claim @witnesses == old @witnesses
  claim if succeeds {
    @identifications == old @identifications + [Identification { first, second }]
  }

  claim if fails { @identifications == old @identifications }

  // A refusal's reason is real. With `trails_keep_order`, it shows that no coast could have the two
  // as one place.
  claim if fails Refusal.out_of_order(trail) {
    (@is_trail(trail, first, second) or @is_trail(trail, second, first)) and @goes_onward(trail)
  }

  // One that only follows from others isn't a repeat, since those may be undone.
  claim (fails Refusal.already_same) == (first == second or (old self).has_declared(first, second))

  if first == second or @is_identified(first, second) { fail Refusal.already_same }
  onward = @trails_from(first)
  back = @trails_from(second)
  trail = if onward[second].is_empty() { back[first] } else { onward[second] }
  if not trail.is_empty() {
    if @goes_onward(trail) { fail Refusal.out_of_order(trail) }
    proof trails_keep_order(self, trail, trail[0], trail[trail.size - 1], @imagined.positions)
  }

  // On the imagined coast, the nearer sighting moves up to the other, with all that lies beyond it.
  spec positions = @imagined.positions
  spec gap = positions[second] - positions[first]
  spec moved = if gap >= 0 {
    pushed_on(positions, onward, gap)
  } else {
    pushed_on(positions, back, -gap)
  }

  @imagined = proof_only(ImaginedCoast { positions: moved })
  @identifications.push(Identification { first, second })
}

// Takes back the identification at this position in the list, and returns it.
pub fn Chart.undo(edit self, at: Size) -> Identification {
  require at < @identifications.size

  claim @witnesses == old @witnesses and result == (old @identifications)[at]
  claim @identifications == (old @identifications)[..at] + (old @identifications)[at + 1..]

  @identifications.remove(at)
}

// The two are one place on every coast that fits the chart.
pub spec fn Chart.must_be_same(self, a: Size, b: Size) -> Bool {
  every positions: [Int] {
    if fits(@witnesses, @identifications, positions) {
      a < positions.size and b < positions.size and positions[a] == positions[b]
    }
  }
}

spec fn Chart.is_forced(self, leaders: [Size]) -> Bool {
  every positions: [Int] {
    if fits(@witnesses, @identifications, positions) and leaders.size == positions.size {
      every sighting, leader in leaders {
        leader < positions.size and positions[sighting] == positions[leader]
      }
    }
  }
}

// Returns, for each sighting, the lowest-numbered sighting that the chart has as the same place.
pub fn Chart.leaders(self) -> List<Size> {
  claim result.size == @witnesses.size
  claim every pair in @identifications { result[pair.first] == result[pair.second] }

  // Sightings are put together only where the identifications leave no choice.
  claim @is_forced(result)
  claim every a, first in result {
    every b, second in result {
      if first == second { @must_be_same(a, b) }
    }
  }

  var leaders: List<Size> = List.filled_by(@witnesses.size, sighting => sighting)
  for pair in @identifications {
    kept = min(leaders[pair.first], leaders[pair.second])
    dropped = max(leaders[pair.first], leaders[pair.second])
    leaders = leaders.map(leader => if leader == dropped { kept } else { leader })
  }

  leaders
}
