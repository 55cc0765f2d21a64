// Rule 9, as the player reads it. Which places a voyage logs is checked with its letters.
import ./phrasebook { meanings }
import ./reading { after, items, unwrapped }
import ./sitting { Sitting, replies }

const first_log = """
  The captains' log, in leagues from Harrowmouth:
    L15   headland  an ancient stone circle
    L37   headland  a natural arch
    L69   headland  a cascade
    L84   river     a ruined watchtower

  """

test "the log is empty until a ship has sailed" {
  line = each("hear L", "hear log", "Hear the log.", "ask L about dangers", "ask log about water")
  var sitting = Sitting.new(1)
  expect sitting.say(line) == "The log is empty. Try: send\n"
  _ = sitting.send()
  expect sitting.say(line) == first_log
}

test "additions come once, between the letters and the crews newly home" {
  var sitting = Sitting.new(1)
  expect sitting.send().contains(
    "Marrow\n\nNew in the log: L15, L37, L69, L84. Try: hear L\n\nNewly home from the sea:\n"
  )
  expect not sitting.say("letters").contains("the log")
  expect sitting.send().contains("Quill\n\nNewly home from the sea:\n")
}

test "the log has the places that were announced, nearest first, each as it really is" (seed: Int) {
  var sitting = Sitting.played(seed)
  expect_true_log(edit sitting)

  // A win announces nothing, and no line is read after it.
  if not sitting.send().contains("THE END") { expect_true_log(edit sitting) }
}

test "a winning voyage announces nothing, though it saw places that weren't in the log" {
  var sitting = Sitting.played(32)
  sent = sitting.send()
  expect sent.contains("THE END") and not sent.contains("New in the log")
  expect items(sitting.say("hear L"), 2)[1..].size > sitting.logged.size
}

fn expect_true_log(edit sitting: Sitting) {
  rows = items(sitting.say(each("hear L", "ask L about wildlife")), 2)[1..]
  logged = sitting.logged.sorted_by(at => sitting.place(at).leagues)
  expect rows.size == logged.size
  for number, at in logged {
    real = sitting.place(at)
    words = after(rows[number], "L{real.leagues} {real.kind.name} ")
    expect words == real.mark.learned and meanings(words) == [:landmark(real.mark)]
  }
}

test "asking about a logged place gets its row alone" {
  expect replies(
    each("ask L84", "ask league 84", "ask L about L84", "ask L84 about dangers"),
    voyages: 1,
  ) == "  L84   river     a ruined watchtower\n"
  expect replies("ask A about L84", voyages: 1)
    == "Nobody on the Marigold has heard of League 84.\n"
}

test "a place that isn't logged is answered like one that isn't there" (seed: Int) {
  var sitting = Sitting.played(seed)
  line = each("ask L#", "ask L about L#", "same A1 L#", "undo L#", "same League # A1")
  nowhere = unwrapped(sitting.say(line.replace("#", "999")))
  for real in copy sitting.truth.coast.places {
    if sitting.logged.any(at => sitting.place(at) == real) { continue }
    expect unwrapped(sitting.say(line.replace("#", "{real.leagues}")))
      == nowhere.replace("999", "{real.leagues}")
  }
}

test "a logged place is on no page until it's joined, and never in the roll call or the answer" {
  expect not replies(each("chart", "guide"), voyages: 1).contains(each("League", "log"))
  page = each("crews", "reveal")
  expect replies(page, after: "same A12 L84", voyages: 1) == replies(page, voyages: 1)
  expect not replies(page, voyages: 1).contains(each("League", "log"))
}

test "a captain knows a place by the log's landmark" {
  expect unwrapped(replies("send", after: "ask A12\nsame A12 L84", voyages: 1))
    .contains("At Kettle Beck (A12) we waited for daylight")
}

test "a wrong join with the log is two places in one entry, and a place twice" {
  expect unwrapped(
    replies("send", after: "ask A2 A5\nsame A2 L15\nsame A5 L37\nsame A13 L84", voyages: 1)
  )
    .contains(
      each("You have Bucket Beck (A13) and League 84 (L84) as one", "Kettle Beck (A12) twice")
    )
}
