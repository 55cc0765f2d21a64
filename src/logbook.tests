// Rule 9, as the player reads it. Which places a voyage logs is checked with its letters.
import ./phrasebook { meanings }
import ./reading { after, expect_passages, items, unwrapped }
import ./sitting { Sitting, replies }

const first_log = """
  The captains' log, in leagues from Harrowmouth:
    L15   headland  an ancient stone circle
    L37   headland  a natural arch
    L69   headland  a cascade
    L84   river     a ruined watchtower

  """

test "the log is empty until a ship has sailed" {
  line = each("hear L", "hear log", "Hear the log.", "ask L about dangers", "ask log about water")
  var sitting = Sitting.new(1)
  expect sitting.say(line) == "The log is empty. Try: send\n"
  _ = sitting.send()
  expect sitting.say(line) == first_log
}

test "additions come once, between the letters and the crews newly home" {
  var sitting = Sitting.new(1)
  expect sitting.send().contains(
    "Marrow\n\nNew in the log: L15, L37, L69, L84. Try: hear L\n\nNewly home from the sea:\n"
  )
  expect not sitting.say("letters").contains("the log")
  expect sitting.send().contains("Quill\n\nNewly home from the sea:\n")
}

test "the log has the places that were announced, nearest first, each as it really is" (seed: Int) {
  var sitting = Sitting.played(seed)
  expect_true_log(edit sitting)

  // A win announces nothing, and no line is read after it.
  if not sitting.send().contains("THE END") { expect_true_log(edit sitting) }
}

test "a winning voyage announces nothing, though it saw places that weren't in the log" {
  var sitting = Sitting.played(32)
  sent = sitting.send()
  expect sent.contains("THE END") and not sent.contains("New in the log")
  expect items(sitting.say("hear L"), 2)[1..].size > sitting.logged.size
}

fn expect_true_log(edit sitting: Sitting) {
  rows = items(sitting.say(each("hear L", "ask L about wildlife")), 2)[1..]
  logged = sitting.logged.sorted_by(at => sitting.place(at).leagues)
  expect rows.size == logged.size
  for number, at in logged {
    real = sitting.place(at)
    words = after(rows[number], "L{real.leagues} {real.kind.name} ")
    expect words == real.mark.learned and meanings(words) == [:landmark(real.mark)]
  }
}

test "asking about a logged place gets its row alone" {
  expect replies(
    each("ask L84", "ask league 84", "ask L about L84", "ask L84 about dangers"),
    voyages: 1,
  ) == "  L84   river     a ruined watchtower\n"
  expect replies("ask A about L84", voyages: 1)
    == "Nobody on the Marigold has heard of League 84.\n"
}

test "a place that isn't logged is answered like one that isn't there" (seed: Int) {
  var sitting = Sitting.played(seed)
  line = each("ask L#", "ask L about L#", "same A1 L#", "undo L#", "same League # A1")
  nowhere = unwrapped(sitting.say(line.replace("#", "999")))
  for real in copy sitting.truth.coast.places {
    if sitting.logged.any(at => sitting.place(at) == real) { continue }
    expect unwrapped(sitting.say(line.replace("#", "{real.leagues}")))
      == nowhere.replace("999", "{real.leagues}")
  }
}

test "a logged place is on no page until it's joined, and never in the roll call or the answer" {
  expect not replies(each("chart", "guide"), voyages: 1).contains(each("League", "log"))
  page = each("crews", "reveal")
  expect replies(page, after: "same A12 L84", voyages: 1) == replies(page, voyages: 1)
  expect not replies(page, voyages: 1).contains(each("League", "log"))
}

test "a captain knows a place by the log's landmark" {
  expect unwrapped(replies("send", after: "ask A12\nsame A12 L84", voyages: 1))
    .contains("At Kettle Beck (A12) we waited for daylight")
}

test "a wrong join with the log is two places in one entry, and a place twice" {
  expect unwrapped(
    replies("send", after: "ask A2 A5\nsame A2 L15\nsame A5 L37\nsame A13 L84", voyages: 1)
  )
    .contains(
      each("You have Bucket Beck (A13) and League 84 (L84) as one", "Kettle Beck (A12) twice")
    )
}

test "a code is unknown until it's logged, whether or not a place lies there" {
  var sitting = Sitting.new(1)
  advice = "Give a place's code, such as A3, or its\nfull name.\n"
  expect sitting.say("same A12 L84") == "No crew in port has told of \"l84\". {advice}"
  _ = sitting.say("send")
  leagues = each(92, 93)
  expect sitting.say("same A13 L{leagues}")
    == "No crew in port has told of \"l{leagues}\". {advice}"
}

test "a first ship logs as far as it gets, on other coasts too" {
  for (seed, codes) in [(5, "L12, L41, L72, L102"), (16, "L41, L49, L67")] {
    expect_passages(replies("send", coast: seed), ["New in the log: {codes}. Try: hear L"])
  }
}

test "a right join gives an entry its landmark and its leagues, until it's undone" {
  var sitting = Sitting.new(1)
  _ = sitting.say("ask A about dangers\nsend")
  before = sitting.say("chart\nguide")
  expect sitting.say("same Kettle Beck and league 84\nsame C2 L37 A5") == """
    Noted: Kettle Beck (A12) and League 84 (L84) are one place.
    Kettle Beck (A12), river, 11¾ days out in the Marigold:
      "We found rock black as tar; bats, thick at dusk; wreckers' false lights, so
      pass by daylight; no water."
    Noted: Point Anstruther (C2) and League 37 (L37) are one place.
    Noted: Point Anstruther (C2) and Granny's Nose (A5) are one place.
    Point Anstruther (C2), headland, 3¼ days out in the Diligence:
      "We found cliffs of chalk; a natural arch."
    Granny's Nose (A5), headland, 5 days out in the Marigold:
      "We found rock white as a gull; bats, thick at dusk; sudden squalls, so
      shorten sail beforehand; no water."

    """
  expect_passages(sitting.say("chart"), [
    "14 headland Point Pelham (C1) 17 headland Donkey Nose (A2) 22 island",
    "37 headland Granny's Nose (A5) = Point Anstruther (C2) = League 37 (L37) 42 headland",
    "83 bay Hardwick Bay (C4) 84 river Kettle Beck (A12) = League 84 (L84) 91 river",
    "198 island Mutiny Holm (D7) Declared: A12=L84, C2=L37, C2=A5",
  ])
  expect_passages(sitting.say("guide"), [
    "6. At 37 leagues by the log, Granny's Nose (A5), a headland. Others call it Point "
      + "Anstruther. It shows rock white as a gull. Know it by a natural arch. Look for bats, "
      + "thick at dusk. BEWARE of sudden squalls, and shorten sail beforehand. 7.",
    "21. At 84 leagues by the log, Kettle Beck (A12), a river. It shows rock black as tar. Know "
      + "it by a ruined watchtower. Look for bats, thick at dusk. BEWARE of wreckers' false "
      + "lights, and pass by daylight. 22.",
  ])
  expect sitting.say("undo l84")
    == "Undone: Kettle Beck (A12) and League 84 (L84) are apart again.\n"
  expect sitting.say("undo").count("are apart again") == 2
  expect sitting.say("chart\nguide") == before
}

test "a wrong join stands at the log's leagues too, and misleads the next captain" {
  var sitting = Sitting.new(1)
  _ = sitting.say("ask A about dangers\nask C about landmarks\nsend\nsame A5 C2 L15\nsame A13 L84")
  expect_passages(sitting.say("guide"), [
    "5. At 12 leagues, Herring Hole (A4), a bay. 6. At 15 leagues by the log, Granny's Nose (A5),",
    "ACCOUNTS DIFFER: the Diligence has a natural arch; the log has an ancient stone circle.",
    "22. At 84 leagues by the log, Bucket Beck (A13), a river. It shows rock red as rust. Know "
      + "it by a ruined watchtower. Look for otters in the weed. 23.",
  ])
  expect_passages(sitting.say("send"), [
    "15 leagues out, we did as you say for Granny's Nose (A5), and looked out for sudden squalls.",
    "You have Granny's Nose (A5) and League 15 (L15) as one place.",
    "not by that landmark. You have Bucket Beck (A13) and League 84 (L84) as one place.",
    "you have Donkey Nose (A2) 3 times,",
    "Kettle Beck (A12) twice",
    "Quill New in the log: L99. Try: hear L Newly home",
  ])
}

// Coast 5, after a first voyage with the best guide that three crews allow.
fn after_the_best_start() -> Sitting {
  var sitting = Sitting.new(5)
  lines = """
    same A1 B1 C1
    same A2 C2
    same A3 C3
    same A10 C4
    same A12 C5
    same A15 B2 C6
    same A17 C7
    same A18 C8
    same B3 C9
    ask A about dangers
    ask A about water
    ask B about landmarks
    ask C about landmarks
    send
    """
  expect_passages(sitting.say(lines), [
    "New in the log: L12, L41, L68, L72, L102, L108, L116, L150. Try: hear L",
  ])
  _ = sitting.say("""
    same A6 D1
    same A10 D2
    same A11 E1
    same A12 E2
    same A13 D3
    same A15 D4 E4
    same A16 D5
    same A17 E5
    same A18 E6
    same A20 D6
    same B3 D7 E7
    ask D about landmarks
    ask E about dangers
    """)
  sitting
}

test "a ship that's hurt for want of a logged landmark has no excuse" {
  var sitting = after_the_best_start()
  expect_passages(sitting.say("send"), [
    "Turnip Hole (A11). You warn of it, but not by that landmark. At Bodkin Nose",
    "took us for a wreck. Yours, Captain Tobias Quill New in the log: L89, L137. Try: hear L",
  ])
}

test "joining the log saves that ship, and the place whose leagues it corrects is logged" {
  var sitting = after_the_best_start()
  for pair in "A2 L12,A6 L41,A10 L68,A11 L72,A15 L102,A16 L108,A17 L116,B3 L150".split(',') {
    _ = sitting.say("same {pair}")
  }

  expect_passages(sitting.say("send"), [
    "At Turnip Hole (A11) we lay by for slack water",
    "are worst at Squire's Pocket (E3). You have 90, and we logged 93.",
    "New in the log: L89, L93, L137. Try: hear L",
  ])
}

test "a game that's won with the log lists no additions, and ends with seven names" {
  var sitting = Sitting.new(1)
  first = """
    same A2 C1
    same A5 B1 C2
    same A10 C3
    same A11 C4
    same A14 B2 C5
    same A15 C6
    same A16 C7
    same A19 C8
    same B3 C9
    ask A about dangers
    ask A about water
    ask B about landmarks
    ask C about landmarks
    send
    """
  expect_passages(sitting.say(first), [
    "New in the log: L15, L37, L69, L75, L84, L99, L112, L137, L152. Try: hear L",
  ])
  second = """
    same A2 L15
    same A5 D1 L37
    same A7 D2
    same A8 E1
    same A9 D3
    same A10 L69
    same A11 E2 L75
    same A12 L84
    same A14 D4 E3 L99
    same A15 E4
    same A16 D5 E5 L112
    same A19 E6 L137
    same A20 E7
    same B3 D6 E8 L152
    ask D about landmarks
    ask E about dangers
    send
    """
  expect_passages(sitting.say(second), [
    "(D7). You have 161, and we logged 156.",
    "New in the log: L156. Try: hear L",
  ])
  third = """
    same A5 F1 G1
    same A8 F2
    same A11 F3
    same A12 G2
    same A14 F4 G3
    same A15 F5
    same A19 G4
    same B3 G5
    same D7 L156
    ask F about landmarks
    ask G about landmarks
    send
    """
  expect_passages(sitting.say(third), [
    "are worst at Cobbler's Beck (A1). You have 7, and we logged 6.",
    "Hester Lund The guide goes to the printer",
    "Saint Petroc's Brow and Kao Kessai. You leave all seven in. THE END (coast 1)",
  ])
}
