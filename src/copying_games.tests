// Games whose lines are copied from the game's own pages, with the replies that the owner asked
// for. All are on coast 1.
import ./sitting { Sitting, replies }

const a5_is_b1 = "Noted: Granny's Nose (A5) and Cape Punctual (B1) are one place.\n"
const a5_is_c2 = "Noted: Granny's Nose (A5) and Point Anstruther (C2) are one place.\n"
const a5_is_not_b1 = "Undone: Granny's Nose (A5) and Cape Punctual (B1) are apart again.\n"

test "`undo` takes a place as it's printed, or twice over, for that one place" {
  var sitting = Sitting.new(1)
  _ = sitting.say("same A5 B1\nsame A2 C1")
  expect sitting.say("undo Granny's Nose (A5)") == a5_is_not_b1
  expect sitting.say("undo A2 A2")
    == "Undone: Donkey Nose (A2) and Point Pelham (C1) are apart again.\n"
  expect sitting.say("undo") == "There's nothing to undo.\n"
  _ = sitting.say("send\nsame A12 L84")
  expect sitting.say("undo League 84 (L84)")
    == "Undone: Kettle Beck (A12) and League 84 (L84) are apart again.\n"
  expect sitting.say("undo League 84 (L84)")
    == "You've declared no such identification. For those you have, try: chart\n"
}

test "`ask` answers once for each place, where the line first names it" {
  expect replies(each("ask Granny's Nose (A5)", "ask A about Granny's Nose (A5)")) == """
    Granny's Nose (A5), headland, 5 days out in the Marigold:
      "We found rock white as a gull; bats, thick at dusk; sudden squalls, so
      shorten sail beforehand; no water."

    """
  expect replies("ask Cape Punctual (B1) about water") == replies("ask B1")
  expect replies("ask B2 A2 B2") == replies("ask B2\nask A2")
}

test "`same` takes a name and its code for one place, and a name and another's code for two" {
  var sitting = Sitting.new(1)
  expect sitting.say("same Granny's Nose (A5)") == "Name two places or more. Try: same A3 B1\n"
  expect sitting.say("same Granny's Nose (A6) and C2") == """
    Refused: Granny's Nose (A5) and Porridge Beck (A6) can't be one place.
      - The Marigold passed Granny's Nose (A5) before Porridge Beck (A6).
    That would put one place both before and after the other. Nothing is changed.

    """
  expect sitting.say("same Granny's Nose (A5) and Cape Punctual (B1)")
    == a5_is_b1 + replies("ask A5 B1")
  expect sitting.say("same Granny's Nose (A5) = Cape Punctual (B1) = Point Anstruther (C2)")
    == "You already have Granny's Nose (A5) and Cape Punctual (B1) as one place.\n"
      + a5_is_c2
      + replies("ask C2")
}

fn one_pair(verb: Str) -> Text { "Give one pair at a time. Try: {verb} A3 B1\n" }

test "an `undo` of several pairs is refused, and takes nothing back" {
  var sitting = Sitting.new(1)
  _ = sitting.say("send\nsame A5 B1\nsame A5 C2\nsame C2 D1")
  for line in ["undo A5=B1, C2=D1", "undo A5=B1 and C2=D1", "undo A5=C2, C2=D1"] {
    expect sitting.say(line) == one_pair("undo")
  }

  expect sitting.say("chart").ends_with("Declared: A5=B1, A5=C2, C2=D1\n")
  expect sitting.say("undo A5=B1") == a5_is_not_b1
  expect sitting.say("undo")
    == "Undone: Point Anstruther (C2) and Broke Oar Head (D1) are apart again.\n"
}

test "a `same` of several pairs is refused, and neither joins nor asks" {
  var sitting = Sitting.new(1)
  _ = sitting.say("send")
  for line in ["same A2=C1, B1=D1", "same A2=C1 A5=B1", "same A2＝C1，A5＝B1"] {
    expect sitting.say(line) == one_pair("same")
  }

  expect sitting.say("same A2=C1, A5=Z9").starts_with("No crew in port has told of \"z9\".")
  expect sitting.say("same A2=C1, A5!=B1")
    == "\"same\" only joins places. To part them, try: undo A3 B1\n"
  expect sitting.say("undo") == "There's nothing to undo.\n"
  expect sitting.say("hear B") == replies("hear B")
  expect sitting.say("same A5=B1=C2=D1") == """
    {a5_is_b1}{a5_is_c2}Noted: Granny's Nose (A5) and Broke Oar Head (D1) are one place.
    {replies("ask A5 B1 C2")}Broke Oar Head (D1), headland, 2½ days out in the Grampus:
      "We found a hole through a rock; bats, thick at dusk; no water."

    """
  expect sitting.say("same A14==B2, C5") == """
    Noted: Mackerel Nose (A14) and Cape Wager (B2) are one place.
    Noted: Mackerel Nose (A14) and Point Fitzroy (C5) are one place.
    {replies("ask A14 B2 C5")}
    """
}
