// Examples of `same`, on coast 1. desk.tests compares drawn lines with a model, and commands.tests
// has the ways to write one.
import ./reading { declared_in, unwrapped }
import ./sitting { Sitting, replies }

const a5_is_b1 = "Noted: Granny's Nose (A5) and Cape Punctual (B1) are one place.\n"
const a5_is_c2 = "Noted: Granny's Nose (A5) and Point Anstruther (C2) are one place.\n"
const b1_is_c2 = "Noted: Cape Punctual (B1) and Point Anstruther (C2) are one place.\n"

test "a join gets the landmark that I never asked for, and saves the topmast" {
  var sitting = Sitting.new(1)
  _ = sitting.say("ask A about dangers\nask A about shores\nask B about shores")
  expect sitting.say("same A5 B1") == """
    Noted: Granny's Nose (A5) and Cape Punctual (B1) are one place.
    Granny's Nose (A5), headland, 5 days out in the Marigold:
      "We found rock white as a gull; bats, thick at dusk; sudden squalls, so
      shorten sail beforehand; no water."
    Cape Punctual (B1), headland, 1 day out in the Petrel:
      "We found cliffs of chalk; a natural arch."

    """
  expect unwrapped(sitting.say("hear B"))
    .contains("chalk; a natural arch B2 Cape Wager headland 2½ days a line of dunes B3")
  expect unwrapped(sitting.say("guide")).contains("white as a gull. Know it by a natural arch.")
  expect unwrapped(sitting.say("send")).contains("At Granny's Nose (A5) we had two reefs in")
}

test "the answers come in the order typed, once each, after all the usual lines" {
  var sitting = Sitting.new(1)
  expect sitting.say("same Cape Punctual and Granny's Nose")
    == "Noted: Cape Punctual (B1) and Granny's Nose (A5) are one place.\n" + replies("ask B1 A5")
  expect sitting.say("same A5 B1 C2 C2") == """
    You already have Granny's Nose (A5) and Cape Punctual (B1) as one place.
    Noted: Granny's Nose (A5) and Point Anstruther (C2) are one place.
    {replies("ask C2")}
    """
  expect sitting.say("same B1 C2") == b1_is_c2
  expect sitting.say("same A3 A3") == "Name two places or more. Try: same A3 B1\n"
  expect sitting.say("same C5 A14 B2 A14") == """
    Noted: Point Fitzroy (C5) and Mackerel Nose (A14) are one place.
    Noted: Point Fitzroy (C5) and Cape Wager (B2) are one place.
    {replies("ask C5 A14 B2")}
    """
  expect unwrapped(sitting.say("hear A")).contains("island 3 days A4")
}

test "a place is left out once I've been told all of it, but not for a part" {
  var sitting = Sitting.new(1)
  _ = sitting.say("ask A5\nask B about shores\nask B about landmarks\nask C about landmarks")
  expect sitting.say("same A5 B1") == a5_is_b1
  expect sitting.say("same B1 C2") == b1_is_c2 + replies("ask C2")
  expect sitting.say("ask C2") == replies("ask C2")
}

test "the log needs no asking" {
  var sitting = Sitting.new(1)
  _ = sitting.say("send")
  expect sitting.say("same L84 A12")
    == "Noted: League 84 (L84) and Kettle Beck (A12) are one place.\n" + replies("ask A12")
  expect sitting.say("same D1 L37 A5") == """
    Noted: Broke Oar Head (D1) and League 37 (L37) are one place.
    Noted: Broke Oar Head (D1) and Granny's Nose (A5) are one place.
    {replies("ask D1 A5", voyages: 1)}
    """
  expect sitting.say("same A5 F1").starts_with("No crew in port has told of \"f1\"")
  expect unwrapped(sitting.say("hear D")).contains("a hole through a rock; bats, thick at dusk D2")
}

test "a repeat is pointed out, and the rest of its line counts" {
  expect replies("same B1 A5 F1", after: "same A5 B1", voyages: 2)
    == """
      You already have Cape Punctual (B1) and Granny's Nose (A5) as one place.
      Noted: Cape Punctual (B1) and Saint Brannock's Brow (F1) are one place.

      """
      + replies("ask F1", voyages: 2)
}

test "`same` takes a name and its code for one place, and a name and another's code for two" {
  var sitting = Sitting.new(1)
  expect sitting.say("same Granny's Nose (A5)") == "Name two places or more. Try: same A3 B1\n"
  expect sitting.say("same Granny's Nose (A6) and C2") == """
    Refused: Granny's Nose (A5) and Porridge Beck (A6) can't be one place.
      - The Marigold passed Granny's Nose (A5) before Porridge Beck (A6).
    That would put one place both before and after the other. Nothing is changed.

    """
  expect sitting.say("same Granny's Nose (A5) and Cape Punctual (B1)")
    == a5_is_b1 + replies("ask A5 B1")
  expect sitting.say("same Granny's Nose (A5) = Cape Punctual (B1) = Point Anstruther (C2)")
    == "You already have Granny's Nose (A5) and Cape Punctual (B1) as one place.\n"
      + a5_is_c2
      + replies("ask C2")
}

test "a crossing is refused with the reason" {
  expect replies("same Pudding Nose and Cape Punctual", after: "same A5 B2") == """
    Refused: Pudding Nose (A10) and Cape Punctual (B1) can't be one place.
      - The Petrel passed Cape Punctual (B1) before Cape Wager (B2).
      - You say that Cape Wager (B2) is Granny's Nose (A5).
      - The Marigold passed Granny's Nose (A5) before Pudding Nose (A10).
    That would put one place both before and after the other. Nothing is changed.

    """
}

test "the log's order binds as a crew's does" {
  expect replies("same A14 L69", after: "same A12 L84", voyages: 1) == """
    Refused: Mackerel Nose (A14) and League 69 (L69) can't be one place.
      - The log has League 69 (L69) before League 84 (L84).
      - You say that League 84 (L84) is Kettle Beck (A12).
      - The Marigold passed Kettle Beck (A12) before Mackerel Nose (A14).
    That would put one place both before and after the other. Nothing is changed.

    """
}

test "a line with one refusal in it changes nothing" {
  expect declared_in(replies("chart", after: "same A5 B1 F1 A6", voyages: 2)) == "nothing yet"
  expect replies("undo", after: "same A5 B1 F1 A6", voyages: 2) == "There's nothing to undo.\n"
}

test "a refused line asks nothing, even about the pair before the refused one" {
  var sitting = Sitting.new(1)
  _ = sitting.say("same A5 B1")
  accounts = sitting.say("hear A\nhear B\nhear C")
  for line in ["same A2 B2", "same C1 A2 B3"] {
    expect sitting.say(line).ends_with("Nothing is changed.\n")
  }

  expect sitting.say("hear A\nhear B\nhear C") == accounts
  expect sitting.say("same A2 C1")
    == "Noted: Donkey Nose (A2) and Point Pelham (C1) are one place.\n" + replies("ask A2 C1")
}

test "logged places are refused, repeated and undone as any others are" {
  var sitting = Sitting.new(1)
  _ = sitting.say("send")
  expect sitting.say("same L15 L84\nsame A12 L84\nsame A2 L15 A5\nsame L84 A12\nundo A12 L84\nundo")
    == """
      Refused: League 15 (L15) and League 84 (L84) can't be one place.
        - The log has League 15 (L15) before League 84 (L84).
      That would put one place both before and after the other. Nothing is changed.
      Noted: Kettle Beck (A12) and League 84 (L84) are one place.
      Kettle Beck (A12), river, 11¾ days out in the Marigold:
        "We found rock black as tar; bats, thick at dusk; wreckers' false lights, so
        pass by daylight; no water."
      Refused: Donkey Nose (A2) and Granny's Nose (A5) can't be one place.
        - The Marigold passed Donkey Nose (A2) before Granny's Nose (A5).
      That would put one place both before and after the other. Nothing is changed.
      You already have League 84 (L84) and Kettle Beck (A12) as one place.
      Undone: Kettle Beck (A12) and League 84 (L84) are apart again.
      There's nothing to undo.

      """
}

test "a `same` of several pairs is refused, and neither joins nor asks" {
  var sitting = Sitting.new(1)
  _ = sitting.say("send")
  for line in ["same A2=C1, B1=D1", "same A2=C1 A5=B1", "same A2＝C1，A5＝B1"] {
    expect sitting.say(line) == "Give one pair at a time. Try: same A3 B1\n"
  }

  expect sitting.say("same A2=C1, A5=Z9").starts_with("No crew in port has told of \"z9\".")
  expect sitting.say("same A2=C1, A5!=B1")
    == "\"same\" only joins places. To part them, try: undo A3 B1\n"
  expect sitting.say("undo") == "There's nothing to undo.\n"
  expect sitting.say("hear B") == replies("hear B")
  expect sitting.say("same A5=B1=C2=D1") == """
    {a5_is_b1}{a5_is_c2}Noted: Granny's Nose (A5) and Broke Oar Head (D1) are one place.
    {replies("ask A5 B1 C2")}Broke Oar Head (D1), headland, 2½ days out in the Grampus:
      "We found a hole through a rock; bats, thick at dusk; no water."

    """
  expect sitting.say("same A14==B2, C5") == """
    Noted: Mackerel Nose (A14) and Cape Wager (B2) are one place.
    Noted: Mackerel Nose (A14) and Point Fitzroy (C5) are one place.
    {replies("ask A14 B2 C5")}
    """
}

const only_joins = "\"same\" only joins places. To part them, try: undo A3 B1\n"

test "saying that two places aren't the same neither joins nor parts them" {
  denial = each("same A5 != B1", "same A5≠B1")
  expect replies(denial) == only_joins
  expect replies("undo", after: denial) == "There's nothing to undo.\n"
  expect replies("same A5=B1", after: denial)
    == "Noted: Granny's Nose (A5) and Cape Punctual (B1) are one place.\n" + replies("ask A5 B1")
  expect replies(denial, after: "same A5=B1") == only_joins
  expect declared_in(replies("chart", after: "same A5=B1\n{denial}")) == "A5=B1"
}

test "the accounts and the captains have all that's known of a joined place" {
  line = each("hear A", "hear B", "send")
  expect replies(line, after: "same A5 B1", voyages: 2)
    == replies(line, after: "ask A5 B1\nsame A5 B1", voyages: 2)
}

test "a line whose signs don't mark out pairs is one list of places" {
  var sitting = Sitting.new(1)
  expect sitting.say("same A2 C1, A5 B1") == """
    Refused: Donkey Nose (A2) and Granny's Nose (A5) can't be one place.
      - The Marigold passed Donkey Nose (A2) before Granny's Nose (A5).
    That would put one place both before and after the other. Nothing is changed.

    """
  expect sitting.say("same Granny's=Nose=B1") == a5_is_b1 + replies("ask A5 B1")
  expect sitting.say("same A14 <> B2")
    == "Noted: Mackerel Nose (A14) and Cape Wager (B2) are one place.\n" + replies("ask A14 B2")
  expect sitting.say("undo A14 != B2")
    == "Undone: Mackerel Nose (A14) and Cape Wager (B2) are apart again.\n"
}
