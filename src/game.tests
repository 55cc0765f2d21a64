// Coast 1, after these lines.
fn played(lines: [Str]) -> Game {
  var game = Game.new(1)
  for line in lines { _ = game.respond(line) }
  game
}

fn reply(lines: [Str], last: Str) -> Text {
  var game = played(lines)
  game.respond(last)
}

test "crews describe one place in their own words" {
  expect reply([], "ask A5 B1") == """
    Granny's Nose (A5), headland, 5 days out in the Marigold:
      "We found rock white as a gull; bats, thick at dusk; sudden squalls, so
      shorten sail beforehand; no water."
    Cape Punctual (B1), headland, 1 day out in the Petrel:
      "We found cliffs of chalk; a natural arch."

    """
}

test "an account shows only the details that were asked for" {
  expect not reply([], "hear B").contains("chalk")
  account = reply(["ask B about shores"], "hear B")
  expect account.contains("chalk") and not account.contains("natural arch")
}

test "a crew can't be made to tell what it didn't notice" {
  expect reply([], "ask B about dangers")
    == "The Petrel can't say: \"At fourteen knots? I think not.\"\n"
  expect reply(["ask B about dangers"], "hear B") == reply([], "hear B")
}
