// Games in which `same` asks for me, with the replies that the owner asked for. All are on coast 1.
import ./reading { unwrapped }
import ./sitting { Sitting, replies }

const a5_is_b1 = "Noted: Granny's Nose (A5) and Cape Punctual (B1) are one place.\n"
const b1_is_c2 = "Noted: Cape Punctual (B1) and Point Anstruther (C2) are one place.\n"

test "a join gets the landmark that I never asked for, and saves the topmast" {
  var sitting = Sitting.new(1)
  _ = sitting.say("ask A about dangers\nask A about shores\nask B about shores")
  expect sitting.say("same A5 B1") == """
    Noted: Granny's Nose (A5) and Cape Punctual (B1) are one place.
    Granny's Nose (A5), headland, 5 days out in the Marigold:
      "We found rock white as a gull; bats, thick at dusk; sudden squalls, so
      shorten sail beforehand; no water."
    Cape Punctual (B1), headland, 1 day out in the Petrel:
      "We found cliffs of chalk; a natural arch."

    """
  expect unwrapped(sitting.say("hear B"))
    .contains("chalk; a natural arch B2 Cape Wager headland 2½ days a line of dunes B3")
  expect unwrapped(sitting.say("guide")).contains("white as a gull. Know it by a natural arch.")
  expect unwrapped(sitting.say("send")).contains("At Granny's Nose (A5) we had two reefs in")
}

test "the answers come in the order typed, once each, after all the usual lines" {
  var sitting = Sitting.new(1)
  expect sitting.say("same Cape Punctual and Granny's Nose")
    == "Noted: Cape Punctual (B1) and Granny's Nose (A5) are one place.\n" + replies("ask B1 A5")
  expect sitting.say("same A5 B1 C2 C2") == """
    You already have Granny's Nose (A5) and Cape Punctual (B1) as one place.
    Noted: Granny's Nose (A5) and Point Anstruther (C2) are one place.
    {replies("ask C2")}
    """
  expect sitting.say("same B1 C2") == b1_is_c2
  expect sitting.say("same A3 A3") == "Name two places or more. Try: same A3 B1\n"
  expect sitting.say("same C5 A14 B2 A14") == """
    Noted: Point Fitzroy (C5) and Mackerel Nose (A14) are one place.
    Noted: Point Fitzroy (C5) and Cape Wager (B2) are one place.
    {replies("ask C5 A14 B2")}
    """
  expect unwrapped(sitting.say("hear A")).contains("island 3 days A4")
}

test "a place is left out once I've been told all of it, but not for a part" {
  var sitting = Sitting.new(1)
  _ = sitting.say("ask A5\nask B about shores\nask B about landmarks\nask C about landmarks")
  expect sitting.say("same A5 B1") == a5_is_b1
  expect sitting.say("same B1 C2") == b1_is_c2 + replies("ask C2")
  expect sitting.say("ask C2") == replies("ask C2")
}

test "a refused line asks nothing, even about the pair before the refused one" {
  var sitting = Sitting.new(1)
  _ = sitting.say("same A5 B1")
  accounts = sitting.say("hear A\nhear B\nhear C")
  for line in ["same A2 B2", "same C1 A2 B3"] {
    expect sitting.say(line).ends_with("Nothing is changed.\n")
  }

  expect sitting.say("hear A\nhear B\nhear C") == accounts
  expect sitting.say("same A2 C1")
    == "Noted: Donkey Nose (A2) and Point Pelham (C1) are one place.\n" + replies("ask A2 C1")
}

test "the log needs no asking" {
  var sitting = Sitting.new(1)
  _ = sitting.say("send")
  expect sitting.say("same L84 A12")
    == "Noted: League 84 (L84) and Kettle Beck (A12) are one place.\n" + replies("ask A12")
  expect sitting.say("same D1 L37 A5") == """
    Noted: Broke Oar Head (D1) and League 37 (L37) are one place.
    Noted: Broke Oar Head (D1) and Granny's Nose (A5) are one place.
    {replies("ask D1 A5", voyages: 1)}
    """
  expect sitting.say("same A5 F1").starts_with("No crew in port has told of \"f1\"")
  expect unwrapped(sitting.say("hear D")).contains("a hole through a rock; bats, thick at dusk D2")
}

test "joining again after an undo doesn't repeat the answers, and the pages have them again" {
  var sitting = Sitting.new(1)
  _ = sitting.say("same A5 B1")
  joined = sitting.say("hear A\nhear B\nguide")
  _ = sitting.say("undo")
  expect sitting.say("same A5 B1") == a5_is_b1
  expect sitting.say("hear A\nhear B\nguide") == joined
}
