// Games whose lines are copied from the game's own pages, with the replies that the owner asked
// for. All are on coast 1.
import ./game { Game }

fn Game.play(edit self, lines: Str) -> Text { lines.lines().map(line => @respond(line)).join("") }

// Returns the replies to these lines, in a new game.
fn replies(lines: Str) -> Text {
  var game = Game.new(1)
  game.play(lines)
}

const a5_is_b1 = "Noted: Granny's Nose (A5) and Cape Punctual (B1) are one place.\n"
const a5_is_c2 = "Noted: Granny's Nose (A5) and Point Anstruther (C2) are one place.\n"
const a5_is_not_b1 = "Undone: Granny's Nose (A5) and Cape Punctual (B1) are apart again.\n"

test "`undo` takes a place as it's printed, or twice over, for that one place" {
  var game = Game.new(1)
  _ = game.play("same A5 B1\nsame A2 C1")
  expect game.play("undo Granny's Nose (A5)") == a5_is_not_b1
  expect game.play("undo A2 A2")
    == "Undone: Donkey Nose (A2) and Point Pelham (C1) are apart again.\n"
  expect game.play("undo") == "There's nothing to undo.\n"
  _ = game.play("send\nsame A12 L84")
  expect game.play("undo League 84 (L84)")
    == "Undone: Kettle Beck (A12) and League 84 (L84) are apart again.\n"
  expect game.play("undo League 84 (L84)")
    == "You've declared no such identification. For those you have, try: chart\n"
}

test "`ask` answers once for each place, where the line first names it" {
  expect replies(each("ask Granny's Nose (A5)", "ask A about Granny's Nose (A5)")) == """
    Granny's Nose (A5), headland, 5 days out in the Marigold:
      "We found rock white as a gull; bats, thick at dusk; sudden squalls, so
      shorten sail beforehand; no water."

    """
  expect replies("ask Cape Punctual (B1) about water") == replies("ask B1")
  expect replies("ask B2 A2 B2") == replies("ask B2\nask A2")
}

test "`same` takes a name and its code for one place, and a name and another's code for two" {
  var game = Game.new(1)
  expect game.play("same Granny's Nose (A5)") == "Name two places or more. Try: same A3 B1\n"
  expect game.play("same Granny's Nose (A6) and C2") == """
    Refused: Granny's Nose (A5) and Porridge Beck (A6) can't be one place.
      - The Marigold passed Granny's Nose (A5) before Porridge Beck (A6).
    That would put one place both before and after the other. Nothing is changed.

    """
  expect game.play("same Granny's Nose (A5) and Cape Punctual (B1)")
    == a5_is_b1 + replies("ask A5 B1")
  expect game.play("same Granny's Nose (A5) = Cape Punctual (B1) = Point Anstruther (C2)")
    == "You already have Granny's Nose (A5) and Cape Punctual (B1) as one place.\n"
      + a5_is_c2
      + replies("ask C2")
}
