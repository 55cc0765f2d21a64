// Coast 1, after these lines.
fn played(lines: [Str]) -> Game {
  var game = Game.new(1)
  for line in lines { _ = game.respond(line) }
  game
}

fn reply(lines: [Str], last: Str) -> Text {
  var game = played(lines)
  game.respond(last)
}

test "crews describe one place in their own words" {
  expect reply([], "ask A5 B1") == """
    Granny's Nose (A5), headland, 5 days out in the Marigold:
      "We found rock white as a gull; bats, thick at dusk; sudden squalls, so
      shorten sail beforehand; no water."
    Cape Punctual (B1), headland, 1 day out in the Petrel:
      "We found cliffs of chalk; a natural arch."

    """
}

test "an account shows only the details that were asked for" {
  expect not reply([], "hear B").contains("chalk")
  account = reply(["ask B about shores"], "hear B")
  expect account.contains("chalk") and not account.contains("natural arch")
}

test "a crew can't be made to tell what it didn't notice" {
  expect reply([], "ask B about dangers")
    == "The Petrel can't say: \"At fourteen knots? I think not.\"\n"
  expect reply(["ask B about dangers"], "hear B") == reply([], "hear B")
}

test "a crossing is refused with the reason" {
  expect reply(["same A5 B2"], "same Pudding Nose and Cape Punctual") == """
    Refused: Pudding Nose (A10) and Cape Punctual (B1) can't be one place.
      - The Petrel passed Cape Punctual (B1) before Cape Wager (B2).
      - You say that Cape Wager (B2) is Granny's Nose (A5).
      - The Marigold passed Granny's Nose (A5) before Pudding Nose (A10).
    That would put one place both before and after the other. Nothing is changed.

    """
}

test "a line with one refusal in it changes nothing" {
  expect played(["same A5 B1 F1 A6"]).desk.chart.identifications.is_empty()
  expect reply(["same A5 B1 F1 A6"], "undo") == "There's nothing to undo.\n"
}

test "a repeat is pointed out, and the rest of its line counts" {
  expect reply(["same A5 B1"], "same B1 A5 F1") == """
    You already have Cape Punctual (B1) and Granny's Nose (A5) as one place.
    Noted: Cape Punctual (B1) and Saint Brannock's Brow (F1) are one place.

    """
}

fn standing(lines: [Str]) -> Text {
  game = played(lines)
  code = game.world.sightings.map(sighting => sighting.code())
  game.desk.chart.identifications.map(pair => "{code[pair.first]}={code[pair.second]}").join(" ")
}

test "undo takes back just what it's asked to" {
  one = "same A5 B1 F1"
  two = "same A14 B2"
  expect standing([one, two]) == "A5=B1 A5=F1 A14=B2"
  expect standing([one, two, "undo"]) == "A5=B1 A5=F1"
  expect standing([two, one, "undo"]) == "A14=B2"
  expect standing([one, two, "undo B1 A5"]) == "A5=F1 A14=B2"
  expect standing([one, two, "undo A5"]) == "A14=B2"
  expect standing([one, two, "undo B1 F1"]) == "A5=B1 A5=F1 A14=B2"
  expect standing([one, two, "undo B2", "undo"]) == ""
  expect standing([one, two, two, "undo", "undo", "undo"]) == ""
}
