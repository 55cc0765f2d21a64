// Three crews, who tell of sightings 0 to 2, 3 to 5 and 6 to 8.
pub fn three_crews() -> Chart { Chart.new([0, 0, 0, 1, 1, 1, 2, 2, 2]) }

test "two places in one account are never the same" {
  var chart = three_crews()
  expect chart.identify(2, 0) fails :out_of_order([0, 2])
}

test "identifications can't cross" {
  var chart = three_crews()
  chart.identify(0, 4)
  expect chart.identify(1, 3) fails :out_of_order([3, 4, 0, 1])
  expect chart.identify(1, 5) succeeds
}

test "a contradiction is found through a third crew, and goes when a link of it is undone" {
  var chart = three_crews()
  chart.identify(1, 3)
  chart.identify(4, 6)
  expect chart.identify(7, 0) fails :out_of_order([0, 1, 3, 4, 6, 7])
  expect chart.undo(0) == Identification { first: 1, second: 3 }
  expect chart.identify(7, 0) succeeds
}

test "a repeat isn't recorded again, but what only follows from others is" {
  var chart = three_crews()
  chart.identify(0, 3)
  chart.identify(3, 6)
  expect chart.identify(3, 0) fails :already_same
  expect chart.identify(6, 0) succeeds
  expect chart.identify(1, 1) fails :already_same
  expect chart.leaders() == [0, 1, 2, 0, 4, 5, 0, 7, 8]
}

pub type Nine = Int where 0 <= it < 9
type Move = declare(Nine, Nine) | take_back(Nine)

// The model: which sightings are the same, and which come before which, by applying "and so" until
// nothing is left to add.
data Relations { same: Set<(Int, Int)>, before: Set<(Int, Int)> }

fn relations(pairs: [(Int, Int)]) -> Relations {
  var same = Set<(Int, Int)>(), before = Set<(Int, Int)>()
  for a in 0..9 {
    for b in 0..9 {
      if a == b or pairs.has((a, b)) or pairs.has((b, a)) { _ = same.add((a, b)) }
      if a < b and a / 3 == b / 3 { _ = before.add((a, b)) }
    }
  }

  for via in 0..9 {
    for a in 0..9 {
      for b in 0..9 {
        if same.has((a, via)) and same.has((via, b)) { _ = same.add((a, b)) }
        if before.has((a, via)) and (before.has((via, b)) or same.has((via, b))) {
          _ = before.add((a, b))
        }

        if same.has((a, via)) and before.has((via, b)) { _ = before.add((a, b)) }
      }
    }
  }

  Relations { same, before }
}

test "the chart agrees with a plain model" (moves: List<Move>) {
  var chart = three_crews(), pairs = List<(Int, Int)>()
  for move in moves {
    match move {
      :declare(a, b) => if a == b or pairs.has((a, b)) or pairs.has((b, a)) {
        expect chart.identify(a, b) fails :already_same
      } else if relations(pairs + [(a, b)]).before.any(((x, y)) => x == y) {
        expect chart.identify(a, b) fails :out_of_order(_)
      } else {
        chart.identify(a, b)
        pairs.push((a, b))
      }
      :take_back(at) => if at < pairs.size {
        _ = chart.undo(at)
        pairs.remove(at)
      }
    }

    same = relations(pairs).same
    leaders = chart.leaders()
    for a in 0..9 {
      for b in 0..9 { expect (leaders[a] == leaders[b]) == same.has((a, b)) }
    }
  }
}
