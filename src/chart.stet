// The mapmaker's decisions about which stories are of the same place. The accounts are never merged
// or rewritten. The chart only lists identifications, and all else is worked out from that list, so
// there's nothing to repair when one is undone.
//
// A sighting is one crew's story of one place. Sightings are numbered from 0, and each crew's
// numbers rise in the order of its voyage.

pub data Identification { first: Size, second: Size }

pub type Chart {
  pub readonly tellers: List<Int>,  // the crew that told each sighting
  pub readonly identifications: List<Identification> = [],
}

pub type Refusal =
  | already_same
  // The chart has one of the two before the other. This is the trail that shows it.
  | out_of_order(List<Size>)

pub fn Chart.new(take tellers: List<Int>) -> Chart { Chart { tellers } }

pub fn Chart.is_told_before(self, earlier: Size, later: Size) -> Bool {
  earlier < later < @tellers.size and @tellers[earlier] == @tellers[later]
}

fn Chart.is_identified(self, a: Size, b: Size) -> Bool {
  @identifications.has(Identification { first: a, second: b })
    or @identifications.has(Identification { first: b, second: a })
}

// A trail is a list of sightings, each of which is told before the next or identified with it. So
// it never leads back toward home. Returns a shortest trail from `start` to each sighting, or an
// empty list where there's none.
fn Chart.trails_from(self, start: Size) -> List<List<Size>> {
  require start < @tellers.size

  var trails = List.filled(@tellers.size, List<Size>())
  trails[start] = [start]
  var queue: List<Size> = [start], done = 0
  while done < queue.size {
    from = queue[done]
    for to in 0..@tellers.size {
      if trails[to].is_empty() and (@is_told_before(from, to) or @is_identified(from, to)) {
        trails[to] = trails[from] + [to]
        queue.push(to)
      }
    }

    done += 1
  }

  trails
}

// Declares that two sightings are of the same place, or fails with a Refusal.
pub fn Chart.identify(edit self, first: Size, second: Size) {
  require first < @tellers.size, second < @tellers.size

  onward = @trails_from(first)[second]
  back = @trails_from(second)[first]

  // A repeat isn't recorded, so undoing any identification really does part its two sightings.
  if not onward.is_empty() and not back.is_empty() { fail Refusal.already_same }
  if not onward.is_empty() { fail Refusal.out_of_order(onward) }
  if not back.is_empty() { fail Refusal.out_of_order(back) }
  @identifications.push(Identification { first, second })
}

// Takes back the identification at this position in the list, and returns it.
pub fn Chart.undo(edit self, at: Size) -> Identification {
  require at < @identifications.size

  @identifications.remove(at)
}

// Returns, for each sighting, the lowest-numbered sighting that the chart has as the same place.
pub fn Chart.leaders(self) -> List<Size> {
  var leaders: List<Size> = List.filled_by(@tellers.size, sighting => sighting)
  for pair in @identifications {
    kept = min(leaders[pair.first], leaders[pair.second])
    dropped = max(leaders[pair.first], leaders[pair.second])
    leaders = leaders.map(leader => if leader == dropped { kept } else { leader })
  }

  leaders
}
