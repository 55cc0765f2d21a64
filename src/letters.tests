// Rule 6, as the player reads it. A plain model works out from the real coast what the captain
// should report, and the letters have to say all of that and nothing else.
import ./coast { Detail, Topic }
import ./guide { Note }
import ./phrasebook { meanings }
import ./reading { after, items, unwrapped }
import ./sitting { Sitting, told_by_crews, last_place, replies }

// What one paragraph has to say.
data Report {
  phrases: List<Text>,
  means: List<Detail> = [],      // the details that it speaks of, in order
  names: List<List<Size>> = [],  // for each place that it names, the sightings that would do
  is_mishap: Bool = false,
  excuse: Text? = none,  // what follows "No crew that you had met", to the paragraph's end
}

fn Report.fits(self, sitting: Sitting, text: Str) -> Bool {
  named = sitting.named_in(text)
  @phrases.all(phrase => text.contains(phrase))
    and text.cut_text(" No crew that you had met ").1 == @excuse
    and meanings(text) == @means
    and named.size == @names.size
    and every at, sighting in named { @names[at].has(sighting) }
}

// The guide, as it bears on one real place.
data Passage {
  real: coast.Place,
  own: List<Size>,     // the sightings that really are of it
  heeded: List<Size>,  // the sightings in the entries that give its kind and landmark
  entries: Int,
}

fn passage(sitting: Sitting, place: Size) -> Passage {
  real = sitting.truth.coast.places[place]
  own = sitting.known().filter(at => sitting.place(at) == real)
  groups = sitting.groups()

  // The captain has only the page to go on, and can't tell which place a sighting was really about.
  recognized = groups.filter(group => {
    group.any(at => sitting.place(at).kind == real.kind)
      and group.any(at => sitting.heard(at, :landmark) == :landmark(real.mark))
  })

  entries = groups.count(group => group.any(at => own.has(at)))
  Passage { real, own, heeded: recognized.flat_map(group => copy group), entries }
}

fn Passage.seen(self) -> Text {
  article = if @real.kind is :island { "an" } else { "a" }
  "{article} {@real.kind.name} with {@real.mark.learned}, {@real.leagues} leagues out"
}

fn injury_excuse(sitting: Sitting, real: coast.Place) -> Text? {
  if not sitting.could_hear(real, :danger) { return "knew of it." }
  if not sitting.could_hear(real, :landmark) { return "knew that place's landmark." }
  none
}

fn thirst_excuse(sitting: Sitting, leg: [coast.Place]) -> Text? {
  for real in leg.filter(place => place.has_spring) {
    if sitting.could_hear(real, :water) and sitting.could_hear(real, :landmark) { return none }
  }

  "could have led us to a spring."
}

// Returns each paragraph that would be a true report of the danger here, or of a false alarm.
fn danger_reports(sitting: Sitting, here: Passage) -> List<Report> {
  mark = Detail.landmark(here.real.mark)
  real = Detail.danger(here.real.danger)
  excuse = injury_excuse(sitting, here.real)
  warnings = here.heeded.filter(at => sitting.heard(at, :danger) is some(:danger(some(_))))
  wrong = warnings.filter(at => sitting.heard(at, :danger) != real)
  if not wrong.is_empty() {
    return wrong.map(at => {
      feared = Detail.danger(sitting.place(at).danger)
      if here.real.danger is none {
        Report { phrases: [here.seen(), "lost a day"], means: [mark, feared], names: [[at]] }
      } else {
        phrases: List<Text> = [here.seen(), "we did as you say", "Instead"]
        Report { phrases, means: [mark, feared, real], names: [[at]], is_mishap: true, excuse }
      }
    })
  }

  if here.real.danger is none { return [] }
  if not warnings.is_empty() {
    return warnings.map(at => {
      if here.own.has(at) {
        Report { phrases: ["At {sitting.label(at)} we"], means: [real], names: [[at]] }
      } else {
        Report { phrases: [here.seen(), "and there we"], means: [mark, real], names: [[at]] }
      }
    })
  }

  missed = here.own.filter(at => sitting.heard(at, :danger) is not none)
  complaint = if missed.is_empty() { "has no word of that" } else { "not by that landmark" }
  names: List<List<Size>> = if missed.is_empty() { [] } else { [missed] }
  [
    Report {
      phrases: [here.seen(), complaint],
      means: [mark, real],
      names,
      is_mishap: true,
      excuse,
    },
  ]
}

// What's left of a letter, once the paragraphs that the model has accounted for are struck out.
type Letter { from: Text, paragraphs: List<Text>, corrections: List<Text> = [], ending: Text }

fn is_correction(text: Str) -> Bool {
  text.ends_with("the other way round.") or text.starts_with("Your leagues")
}

fn read_letters(post: Str) -> List<Letter> {
  var letters = List<Letter>()
  for block in post.split_text("\n\n") {
    text = unwrapped(block)
    if block.starts_with("From ") {
      letters.push(Letter { from: text, paragraphs: [], ending: "" })
    } else if text.starts_with("Yours, Captain ") {
      edit letter = letters[letters.size - 1]
      letter.ending = letter.paragraphs.pop() else panic("the letter is empty")
      news = letter.paragraphs.find_last_where(each => not is_correction(each))
      letter.corrections = letter.paragraphs.split_off(if news is some(at) { at + 1 } else { 0 })
    } else {
      letters[letters.size - 1].paragraphs.push(text)
    }
  }

  letters
}

fn Letter.strike(edit self, sitting: Sitting, choices: [Report]) {
  at = @paragraphs.find_where(text => choices.any(report => report.fits(sitting, text)))
    else panic("none of {@paragraphs} is one of {choices}")
  _ = @paragraphs.remove(at)
}

// Strikes out the paragraph that begins this way, if there is one, and returns the rest of it.
fn Letter.strike_list(edit self, start: Str) -> Text {
  at = @paragraphs.find_where(text => text.starts_with(start)) else return ""
  after(@paragraphs.remove(at), start)
}

data Tally {
  mishaps: Int = 0,
  excused: Int = 0,
  turned_back_at: Size? = none,
  laughed_at: List<Size> = [],
  to_log: Set<Int> = Set(),  // by their leagues
}

// Checks one letter, which covers the places from `first` to `last`, or until the ship turns back.
fn check_leg(sitting: Sitting, take letter: Letter, first: Size, last: Size, edit tally: Tally) {
  springs = sitting.named_in(letter.strike_list("We filled our casks at "))
  var springs_found = 0, has_water = false, repeats = List<Text>(), reached = first
  for place in first..=last {
    reached = place
    here = passage(sitting, place)
    reports = danger_reports(sitting, here)
    if not reports.is_empty() { letter.strike(sitting, reports) }
    if reports.any(report => report.is_mishap) { tally.mishaps += 1 }
    if reports.any(report => report.excuse is not none) { tally.excused += 1 }

    promises = here.heeded.filter(at => sitting.heard(at, :water) == :water(true))
    if not reports.is_empty() or not promises.is_empty() { _ = tally.to_log.add(here.real.leagues) }
    if not promises.is_empty() {
      if here.real.has_spring { has_water = true }
      if springs.any(at => promises.has(at) and here.own.has(at)) {
        springs_found += 1
      } else {
        phrases: List<Text> = [here.seen(), if here.real.has_spring { "filled" } else { "empty" }]
        others = promises.filter(at => not here.own.has(at))
        letter.strike(sitting, [
          Report { phrases, means: [:landmark(here.real.mark)], names: [others] },
        ])
      }
    }

    if here.entries > 1 {
      times = if here.entries == 2 { "twice" } else { "{here.entries} times" }
      repeats.push("{sitting.label(here.own[0])} {times}")
    }

    if place == last and not has_water {
      leg = if first == 0 { "between home and the cape" } else { "beyond the cape" }
      excuse = thirst_excuse(sitting, sitting.truth.coast.places[first..last + 1])
      letter.strike(sitting, [Report { phrases: [leg], means: [:water(false)], excuse }])
      tally.mishaps += 1
      if excuse is not none { tally.excused += 1 }
    }

    if tally.mishaps >= 4 and place < last_place {
      tally.turned_back_at = place
      break
    }
  }

  expect springs.size == springs_found
  (_, listing) = letter.strike_list("We wasted days").cut_text("you have ")
  expect (listing else ".") == "{listed(repeats)}."

  // All that's left is about places that were wrongly made one.
  for text in letter.paragraphs {
    [a, b] = sitting.named_in(text) else panic("nothing accounts for {text}")
    expect text.starts_with("You have {sitting.label(a)} and {sitting.label(b)} as one place.")
    expect sitting.groups().any(group => group.has(a) and group.has(b))
    expect sitting.place(a) != sitting.place(b)
    expect first <= sitting.truth.sightings[a].place <= reached
    tally.laughed_at.push(a)
  }
}

// An entry of the printed guide, beside where its place really is.
data Line { title: Text, leagues: Int, real_leagues: Int }

// Returns what's wrong with the order and the leagues on the page, if each entry is one place.
fn corrections_due(sitting: Sitting, page: Str) -> List<Text> {
  lines = items(page, 4)[1..].map(entry => {
    sighting = sitting.named_in(entry)[0]
    leagues = entry.words().list()[2].to_int() else panic("{entry} has no leagues")
    Line { title: sitting.label(sighting), leagues, real_leagues: sitting.place(sighting).leagues }
  })

  var due = List<Text>()
  for at in 1..lines.size {
    if lines[at - 1].real_leagues > lines[at].real_leagues {
      due.push(
        "You have {lines[at - 1].title} before {lines[at].title}, but we came to them the other "
          + "way round."
      )
    }
  }

  worst = lines.sorted_by(line => -(line.leagues - line.real_leagues).abs())[0]
  if lines.any(line => line.leagues != line.real_leagues) {
    due.push(
      "Your leagues are only a reckoning, and are worst at {worst.title}. You have "
        + "{worst.leagues}, and we logged {worst.real_leagues}."
    )
  }

  due
}

fn has_each_place_once(sitting: Sitting) -> Bool {
  groups = sitting.groups()
  sightings = groups.flat_map(group => copy group).sorted()
  sightings.all(a => groups.has(sightings.filter(b => sitting.place(a) == sitting.place(b))))
}

fn ending_of(sitting: Sitting, tally: Tally, corrections: [Text]) -> Str {
  if tally.turned_back_at is not none and tally.excused == tally.mishaps {
    "The ship will bear no more, through no fault of yours. We are turning back."
  } else if tally.turned_back_at is not none {
    "The ship will bear no more of your guide. We are turning back."
  } else if tally.mishaps > 0 {
    "We have arrived, though the harbormaster took us for a wreck."
  } else if not has_each_place_once(sitting) {
    "We have arrived without a scratch. Mend the rest, and I would swear by it."
  } else if corrections.is_empty() {
    "We have arrived without a scratch, and I could not find one line to correct."
  } else {
    "We have arrived without a scratch, and I have no other complaint."
  }
}

// Sends a ship, checks its letters, and returns how they end.
fn check_voyage(sitting: Sitting) -> Text {
  var sailed = copy sitting
  page = sailed.say("guide")
  reply = sailed.send()
  post = sailed.say("letters")
  expect reply.contains(post)
  letters = read_letters(post)
  shore = sitting.truth.coast
  var tally = Tally {}
  check_leg(sitting, letters[0], 0, shore.cape, edit tally)
  if tally.turned_back_at is none {
    leagues = shore.places[shore.cape].leagues
    expect letters.size == 2 and letters[0].ending.contains("We go on")
    expect letters[0].corrections.is_empty()
    expect letters[0].from == "From under the great cape, {leagues} leagues out. Dear mapmaker,"
    check_leg(sitting, letters[1], shore.cape + 1, last_place, edit tally)
  } else {
    expect letters.size == 1
  }

  // Each wrong entry is laughed at once, unless the ship turned back short of some of its places.
  reached = tally.turned_back_at else last_place
  for group in sitting.groups() {
    places = Set.of(group.map(at => sitting.truth.sightings[at].place))
    laughs = tally.laughed_at.count(at => group.has(at))
    expect laughs <= 1
    if places.size > 1 and places.all(place => place <= reached) { expect laughs == 1 }
  }

  beach = "a beach {shore.places[reached].leagues} leagues out"
  from = if tally.turned_back_at is none { "Port Meridian" } else { beach }
  final = letters[letters.size - 1]
  expect final.from == "From {from}. Dear mapmaker,"
  is_right = tally.mishaps == 0 and has_each_place_once(sitting)
  corrections: List<Text> = if is_right { corrections_due(sitting, page) } else { [] }
  expect final.corrections == corrections
  expect final.ending == ending_of(sitting, tally, corrections)
  is_won = is_right and sitting.voyages >= 2
  expect reply.contains("THE END") == is_won
  if corrections.last()?.cut_text("and we logged ").1 is some(number) {
    _ = tally.to_log.add(number.trim_suffix(".").to_int() else panic("{number} isn't leagues"))
  }

  // The log gains just those places that it didn't have, and a win doesn't list them.
  had = sitting.logged.map(at => sitting.place(at).leagues)
  due: List<Int> = if is_won {
    []
  } else {
    tally.to_log.keys().filter(each => not had.has(each)).sorted()
  }

  expect sailed.logged.map(at => sitting.place(at).leagues) == had + due
  expect due.all(leagues => leagues <= shore.places[reached].leagues)
  copy final.ending
}

test "the letters say what happened on the real shore, and nothing else" (seed: Int) {
  _ = check_voyage(Sitting.played(seed))
}

test "that holds for many voyages of every outcome" {
  set_time_limit(120s)
  endings = List.filled_by(400, seed => check_voyage(Sitting.played(seed)))
  expect endings.group_by(ending => copy ending).count((_, voyages) => voyages.size >= 20) == 4
}

// This doesn't go by the model's rule for excuses. Whatever hurts such a ship was unavoidable.
test "a mapmaker who asks everything and makes no mistake is never blamed" (seed: Int) {
  sitting = Sitting.played_perfectly(seed, voyages: each(0, 1, 2))
  var sailed = copy sitting
  _ = sailed.send()
  for letter in read_letters(sailed.say("letters")) {
    expect not letter.ending.contains("your guide")
    for text in letter.paragraphs.filter(each => not each.starts_with("We filled our casks")) {
      is_escape = sitting.told_in_port().any(at => text.starts_with("At {sitting.label(at)} we"))
      expect text.contains("No crew that you had met") == not is_escape
    }
  }

  _ = check_voyage(sitting)
}

test "advice that happens to fit another place isn't reported under its own place's name" {
  // C3 is 69 leagues out, with a sandbank and a spring. So A14's warning and A19's water fit there.
  var sitting = Sitting.new(1, voyages: 2)
  _ = sitting.say("ask A14 A19 C3\nsame C3 {each("A14", "A19")}")
  sent = unwrapped(sitting.send())
  expect sent.contains("We took a headland with a cascade, 69 leagues out, for ")
  expect not sent.contains("At Mackerel Nose") and not sent.contains("casks at Whelk Beck")
}

test "a warning is heeded where the guide gives it by the right landmark, whoever told of that" {
  // A12 is a river with wreckers. B2 is a headland, and each of them has a ruined watchtower.
  var sitting = Sitting.new(1, voyages: 2)
  _ = sitting.say("ask A12 B2\nsame A12 B2")
  expect unwrapped(sitting.say("guide")).contains(
    each(
      "Kettle Beck (A12), a river or a headland.",
      "Know it by a ruined watchtower. Look for bats, thick at dusk. BEWARE of wreckers'",
    )
  )

  sent = unwrapped(sitting.send())
  expect not sent.contains("You warn of it, but not by that landmark")
  expect sent.contains("At Kettle Beck (A12) we waited for daylight")
}

test "the captain corrects the order and the leagues of a winning guide" {
  lines = """
    send
    send
    ask A4 B1 A5 D2 A6 C3 A8 F3 A9 B2 A10 D4 A11 C5 E7 B3 E8 C9
    same A1 C1 F1 G1
    same A4 B1 C2 D1 F2 G2
    same A5 D2
    same A6 C3 G3
    same A7 E1
    same A8 E2 F3
    same A9 B2 C4 D3 E3 F4 G4
    same A10 D4
    same A11 C5 E4
    same A14 C6 D5
    same A15 E5 F5
    same A20 C7 E6
    same B3 C8 D7 E7 G5
    same C9 E8 G6
    send
    """
  ending = """
      We filled our casks at Bucket Lump (A10) and Lazy Beck (A11), just as you
      said.

      You have Mutiny Holm (D6) before Mackerel Nose (A19), but we came to them
      the other way round.

      Your leagues are only a reckoning, and are worst at Cobbler's Hole (A20).
      You have 172, and we logged 140.

      We have arrived without a scratch, and I have no other complaint.

      Yours, Captain Hester Lund

    """
  expect replies("letters", after: lines, coast: 16).last_bytes(ending.size) == ending
}

test "the first captain corrects the leagues too, where the order is right" {
  lines = """
    ask A2 C1 A5 A6 C2 A7 C3 A9 B2 A12 C7 A18 C8 A20 B3
    same A2 C1
    same A6 C2
    same A7 C3
    same A8 B1 C4
    same A9 B2 C5
    same A10 C6
    same A12 C7
    same A18 C8
    same A20 B3 C9
    send
    """
  ending = """
      We filled our casks at Crumpet Beck (A12) and Sprat Beck (A18), just as you
      said.

      Your leagues are only a reckoning, and are worst at Parson's Nose (A20). You
      have 170, and we logged 143.

      We have arrived without a scratch, and I have no other complaint.

      Yours, Captain Isolde Marrow

    """
  expect replies("letters", after: lines, coast: 7).last_bytes(ending.size) == ending
}

// A right guide with the true leagues written in, since a reckoning from days is hardly ever exact.
fn exact_guide(real: World) -> List<Entry> {
  sightings = told_by_crews(real)
  groups = sightings.group_by(at => real.sightings[at].place).values()
  groups.sorted_by(group => real.sightings[group[0]].place).map(group => {
    notes = group.flat_map(sighting => {
      Topic.all.filter_map(topic => Note {
        sighting,
        topic,
        detail: try real.answer(sighting, topic),
      })
    })

    Entry { leagues: real.place_of(group[0]).leagues, sightings: group, notes }
  })
}

fn last_words(real: World, entries: [Entry]) -> List<Text> {
  known = told_by_crews(real)
  sailed = voyage.sail(real, entries)
  judged = verdict.judge(real, known, entries, sailed)
  final = read_letters(write(real, known, entries, sailed, judged, 1))[1]
  final.corrections + [final.ending]
}

const no_other_complaint = "We have arrived without a scratch, and I have no other complaint."

test "a guide with the true order and leagues is still called perfect" (seed: Int) {
  real = world.generate(seed)
  expect last_words(real, exact_guide(real))
    == ["We have arrived without a scratch, and I could not find one line to correct."]
}

test "one league is worth correcting, and on a tie the earliest entry is named" {
  real = world.generate(1)
  var entries = exact_guide(real)
  error = each(-1, 1)
  entries[1].leagues += error
  entries[4].leagues += each(-1, 0, 1)
  expect last_words(real, entries) == [
    "Your leagues are only a reckoning, and are worst at Donkey Nose (A2). You have "
      + "{15 + error}, and we logged 15.",
    no_other_complaint,
  ]
}

test "each two neighbors that are backward are named, in the guide's order" {
  real = world.generate(1)
  var entries = exact_guide(real)
  entries.swap(0, 2)
  entries.swap(entries.size - 2, entries.size - 1)
  titles = entries.map(entry => entry.title(real))
  backward = [0, 1, entries.size - 2].map(at => {
    "You have {titles[at]} before {titles[at + 1]}, but we came to them the other way round."
  })

  expect last_words(real, entries) == backward + [no_other_complaint]
}

test "a mapmaker who made no mistake isn't blamed, then or when more crews are home" {
  lines = """
    ask A2 C2 A6 A10 C4 A11 A13 A15 B2 A16 A17 C7 A20 B3
    same A1 B1 C1
    same A2 C2
    same A3 C3
    same A10 C4
    same A12 C5
    same A15 B2 C6
    same A17 C7
    same A18 C8
    same B3 C9
    send
    """
  expect replies("letters", after: lines, coast: 5) == """
    From under the great cape, 102 leagues out. Dear mapmaker,

      At Widow's Lump (A2) we stood a league out, and watched the swell break on
      the ledge.

      At an island with a stranded wreck, 41 leagues out, we struck a sunken
      ledge, and have been pumping ever since. I learn that this was Whelk Lump
      (A6). You warn of it, but not by that landmark. No crew that you had met
      knew that place's landmark.

      At a bay with a solitary pine, 72 leagues out, a tide race spun us twice
      around and took the boat off the deck. I learn that this was Turnip Hole
      (A11). You warn of it, but not by that landmark. No crew that you had met
      knew that place's landmark.

      At Bodkin Nose (A15) we had two reefs in when the squall came, and lost only
      the cook's hat.

      We filled our casks at Parson's Lump (A10), just as you said.

      I send this by a fisherman. We go on at dawn.

      Yours, Captain Isolde Marrow

    From a beach 150 leagues out. Dear mapmaker,

      At an island with a ruined watchtower, 108 leagues out, a squall caught us
      under full sail and carried away a topmast. I learn that this was Tinker's
      Lump (A16). You warn of it, but not by that landmark. No crew that you had
      met knew that place's landmark.

      At Donkey Beck (A17) we waited for daylight, and saw the wreckers go home
      with their lanterns.

      At a headland with a ruined watchtower, 150 leagues out, we ran on a
      sandbank, and threw a third of the cargo over to get off. Your guide has no
      word of that. No crew that you had met knew of it.

      We filled our casks at Donkey Beck (A17), just as you said.

      The ship will bear no more, through no fault of yours. We are turning back.

      Yours, Captain Isolde Marrow

    """
}

// Returns how each paragraph about a mishap ends, and then how the letters close.
fn blame_in(post: Str) -> List<Text> {
  letters = read_letters(post)
  mishaps = letters.flat_map(letter => letter.paragraphs.filter(text => {
    ["no word of that", "not by that landmark", "no water"].any(words => text.contains(words))
  }))

  mishaps.map(text => copy text.split_text(". ").list().last() else panic("it's empty"))
    + [copy letters[letters.size - 1].ending]
}

const no_word = "Your guide has no word of that."

const no_water =
  "We found no water between home and the cape, and half the crew are down with thirst."

const no_landmark = "No crew that you had met knew that place's landmark."
const no_more = "The ship will bear no more of your guide. We are turning back."

test "what the crews in port could tell is no excuse, even if I didn't ask" {
  expect blame_in(replies("letters", after: "send", coast: 5))
    == [no_word, no_landmark, no_landmark, no_word, no_water, no_more]
  expect blame_in(replies("letters", after: "send\nsend", coast: 5))
    == [no_word, no_word, no_word, no_word, no_water, no_more]
  expect blame_in(replies("letters", after: "send", coast: 16))
    == [no_landmark, no_word, no_word, no_water, no_more]
  expect blame_in(replies("letters", after: "send\nsend", coast: 16))
    == [no_word, no_word, no_word, no_water, no_more]
}

test "thirst is excused if no crew in port could have led the ship to a spring" {
  lines = """
    ask A4 A6 C1 A8 A10 C3 A11 B2 A12 A14 C5 A15 C6 A18 C8
    same A6 C1
    same A7 B1 C2
    same A10 C3
    same A11 B2 C4
    same A14 C5
    same A15 C6
    same A17 B3 C7
    same A18 C8
    send
    """
  expect blame_in(replies("letters", after: lines, coast: 19)) == [
    no_landmark,
    no_landmark,
    "No crew that you had met could have led us to a spring.",
    "We have arrived, though the harbormaster took us for a wreck.",
  ]
}

test "a landmark in the log is no excuse for the next ship, though I never joined it" {
  // No crew knows the landmark at 84 leagues until the last two are home.
  expect blame_in(replies("letters", after: "send"))
    == [no_word, no_word, no_word, no_landmark, no_more]
  expect blame_in(replies("letters", after: "send\nsend"))
    == [no_word, no_word, no_word, no_word, no_more]
}

test "the letters tell of good advice, bad advice and none" {
  lines = "ask A5 B1 A10 B2\nsame A5 B1\nsame A10 B2"
  sent = unwrapped(replies("send", after: lines, voyages: 2))
  expect sent.contains(
    each(
      "At a headland with an ancient stone circle, 15 leagues out, a tide race spun us",
      "At Granny's Nose (A5) we had two reefs in",
      "We are turning back.",
    )
  )
}

test "the letters can be read again, and don't change with the chart" {
  expect replies("letters") == "No captain has sailed yet. Try: send\n"
  expect replies("send", voyages: 2)
    .contains(replies("letters", after: "send\nask A5 B1\nsame A5 B1", voyages: 2))
}

test "wrong joins send a ship ashore in vain, and sometimes save it by chance" {
  expect replies("send", after: "same A5 B1\nsame C3 A14\nsame C4 A19", voyages: 2) == """
    A ship sails with your guide. The season passes, and the post comes.

    From under the great cape, 99 leagues out. Dear mapmaker,

      We took a river with an ancient stone circle, 6 leagues out, for Whelk Beck
      (A19), and rolled the casks ashore. We rolled them back empty.

      At a headland with an ancient stone circle, 15 leagues out, a tide race spun
      us twice around and took the boat off the deck. Your guide has no word of
      that.

      At Granny's Nose (A5) we had two reefs in when the squall came, and lost
      only the cook's hat.

      We took a headland with a cascade, 69 leagues out, for Mackerel Nose (A14),
      and there we kept close in, with the sandbank roaring to seaward.

      We took a bay with an ancient stone circle, 75 leagues out, for Whelk Beck
      (A19), and filled our casks there.

      At a river with a ruined watchtower, 84 leagues out, we followed a wreckers'
      light into the surf, and left an anchor there. Your guide has no word of
      that.

      At a headland with a ruined watchtower, 99 leagues out, we ran on a
      sandbank, and threw a third of the cargo over to get off. I learn that this
      was Mackerel Nose (A14). You warn of it, but not by that landmark.

      You have Mackerel Nose (A14) and Point Melville (C3) as one place. I have
      asked ashore, and they laughed.

      We wasted days looking for places that we had already passed. Under one name
      or another, you have Donkey Nose (A2) twice, Granny's Nose (A5) 5 times,
      Crumpet Lump (A7) twice, Turnip Hole (A8) 3 times, Mutton Lump (A9) twice,
      Pudding Nose (A10) twice, Dumpling Hole (A11) 4 times, Kettle Beck (A12)
      twice and Mackerel Nose (A14) 7 times.

      I send this by a fisherman. We go on at dawn.

      Yours, Captain Hester Lund

    From a beach 112 leagues out. Dear mapmaker,

      At an island with a volcanic cone, 112 leagues out, a squall caught us under
      full sail and carried away a topmast. Your guide has no word of that.

      We wasted days looking for places that we had already passed. Under one name
      or another, you have Parson's Hole (A15) 4 times and Tinker's Lump (A16) 4
      times.

      The ship will bear no more of your guide. We are turning back.

      Yours, Captain Hester Lund

    New in the log: L6, L75, L99, L112. Try: hear L

    """
}
