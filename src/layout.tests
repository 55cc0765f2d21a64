import ./chart { Nine, three_crews }

type Guess = Int where -20 <= it <= 40

test "around an anchor, a sighting is moved only as far as a step forces it" (
  pairs: List<(Nine, Nine)>,
  others: [Guess; 6],
) {
  var chart = three_crews()
  for (a, b) in pairs {
    chart.identify(a, b) catch _ {}
  }

  guesses = others.map(guess => Int(guess)) + [0, 9, 18]
  laid = lay_out_around(chart, guesses, 2)
  expect misplaced(chart, laid) is none and laid[6..] == [0, 9, 18]
  for at in 0..6 {
    // One that's moved back is hard against an anchor, with no room to spare on the way.
    var moved = copy laid
    moved[at] += (guesses[at] - laid[at]).sign()
    if laid[at] > guesses[at] { expect misplaced(chart, moved) is not none }
    if laid[at] < guesses[at] { expect lay_out(chart, moved)[6..] != [0, 9, 18] }
  }
}
