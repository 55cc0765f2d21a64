// Rule 7: an automatic player wins the game. It types lines and reads the replies, and since this
// file can't see inside a Game, it knows nothing that a person wouldn't.
import ./coast { Detail }
import ./game { Game }
import ./phrasebook { meanings }
import ./reading { items, unwrapped }

// One place in a crew's account, as the player understood it.
data Sighting { code: Text, label: Text, kind: Text, details: List<Detail> }

// A line of the chart. `sightings` are positions in the player's list of them.
data Row { leagues: Int, sightings: List<Size> }

type Player { game: Game, sightings: List<Sighting> = [], post: Text = "" }

// Asks every crew in port what it looked at, and reads its account.
fn Player.interview(edit self) {
  @sightings.clear()
  for crew in @game.respond("crews").lines().filter(line => line.starts_with("  ")) {
    letter = crew.trim().first_bytes(1)
    for topic in ["shores", "landmarks", "wildlife", "dangers", "water"] {
      _ = @game.respond("ask {letter} about {topic}")
    }

    (_, some(list)) =
      @game.respond("hear {letter}").cut_text("in order:\n") else panic("no account")
    @sightings.append(items(list, 2).filter_map(row => read_sighting(row)))
  }
}

// Reads a row such as "B1 Cape Punctual headland 1 day cliffs of chalk".
fn read_sighting(row: Str) -> Sighting? {
  (code, some(rest)) = row.cut(' ') else return none
  kind = try ["headland", "bay", "island", "river"].first_where(each => rest.contains(" {each} "))
  (name, some(words)) = rest.cut_text(" {kind} ") else return none
  Sighting { code, label: "{name} ({code})", kind, details: meanings(words) }
}

fn Player.read_chart(edit self) -> List<Row> {
  items(@game.respond("chart"), 4).filter_map(row => {
    leagues = try row.cut(' ').0.to_int()
    codes = row.split('(').list()[1..].map(part => part.cut(')').0)
    Row {
      leagues,
      sightings: codes.map(
        code => @sightings.find_where(each => each.code == code) else panic("{row}")
      ),
    }
  })
}

fn disagree(a: Detail, b: Detail) -> Bool {
  a != b and (a, b) is (:shore(_), :shore(_)) | (:landmark(_), :landmark(_)) | (:life(_), :life(_))
}

// Whether neither the crews nor the captains have ruled out that two sightings are of one place.
fn Player.could_be_same(self, a: Sighting, b: Sighting) -> Bool {
  a.kind == b.kind
    and not a.details.any(of_a => b.details.any(of_b => disagree(of_a, of_b)))
    and not @post.contains("{a.label} and {b.label} as one")
    and not @post.contains("{b.label} and {a.label} as one")
}

// Draws the chart afresh, as a careful player would. Each sighting is tied to the nearest row
// within `reach` leagues that isn't ruled out.
fn Player.draw_chart(edit self, reach: Int) {
  while @game.respond("undo").starts_with("Undone") {}
  @interview()
  var rows = @read_chart()
  for at, told in copy @sightings {
    own = rows.first_where(row => row.sightings.has(at)) else panic("it's on the chart")
    fitting = rows.filter(row => {
      (row.leagues - own.leagues).abs() <= reach
        and row.sightings.all(other => other < at and @could_be_same(told, @sightings[other]))
    })

    for row in fitting.sorted_by(row => (row.leagues - own.leagues).abs()) {
      if @game.respond("same {@sightings[row.sightings[0]].code} {told.code}")
          .starts_with("Noted") {
        rows = @read_chart()
        break
      }
    }
  }
}

// Returns how many voyages the player needs. It trusts the days of travel until a voyage with all
// seven accounts has gone wrong, since now and then the winds make them misleading.
fn voyages_to_win(seed: Int) -> Int? {
  var player = Player { game: Game.new(seed) }
  for number in 1..=12 {
    player.draw_chart(if number <= 3 { 40 } else { Int.max_value() })
    player.post += unwrapped(player.game.respond("send"))
    if player.post.contains("THE END") { return number }
  }

  none
}

test "a coast can be won from what the sailors and the captains say" (seed: Int) {
  set_time_limit(120s)
  expect voyages_to_win(seed) is some(count) and count >= 3
}

test "winning takes three voyages at best, and more where the days mislead" {
  expect voyages_to_win(1) == 3
  expect voyages_to_win(each(238, 669, 1974, 2782)) is some(count) and count > 3
}

test "the letters don't repeat themselves on a good voyage" {
  var player = Player { game: Game.new(1) }
  for _ in 0..2 { _ = player.game.respond("send") }
  player.draw_chart(40)
  sent = unwrapped(player.game.respond("send"))
  expect sent.count("the cook's hat") == 1 and sent.count("think me a witch") == 1
  expect sent.contains("We filled our casks at Pudding Nose (A10) and Dumpling Hole (A11), just as")
}

test "a win ends the game with the cape's seven names" {
  var player = Player { game: Game.new(1) }
  for _ in 0..2 { _ = player.game.respond("send") }
  player.draw_chart(40)
  expect not player.game.is_over
  expect unwrapped(player.game.respond("send")).ends_with(
    "Yours, Captain Hester Lund The guide goes to the printer, after 3 voyages. Its best page is "
      + "about a headland that you will never see, called Mackerel Nose, Cape Wager, Point Fitzroy, "
      + "Last Biscuit Head, Squire's Elbow, Saint Petroc's Brow and Kao Kessai. You leave all seven "
      + "in. THE END (coast 1)"
  )
  expect player.game.is_over
}
