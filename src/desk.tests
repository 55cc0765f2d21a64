// Rules 2 to 4, as the player meets them: whole lines of `same` and `undo`, against a plain model.
import random
import ./coast { Topic }
import ./crews { Crew }
import ./reading { after, declared_in, items, unwrapped }
import ./sitting { Sitting, sighting_count }

data Pair { first: Size, second: Size }

type Model {
  lines: List<List<Pair>> = [],  // those that still stand, with the identifications that each made
  told: List<Size> = [],         // the sightings that a `same` has asked about
}

fn Model.pairs(self) -> List<Pair> { @lines.flat_map(line => copy line) }

fn is_among(pairs: [Pair], a: Size, b: Size) -> Bool {
  pairs.any(pair => [pair.first, pair.second].sorted() == [a, b].sorted())
}

// Gives the sightings of one place the same number.
fn numbered(pairs: [Pair]) -> List<Int> {
  var numbers = List.filled_by(sighting_count, at => at)
  for pair in pairs {
    (kept, dropped) = (numbers[pair.first], numbers[pair.second])
    numbers = numbers.map(number => if number == dropped { kept } else { number })
  }

  numbers
}

// Whether the places can be put in one order. It keeps taking a place that's next in the account
// of every witness that tells of it.
fn is_possible(sitting: Sitting, pairs: [Pair]) -> Bool {
  numbers = numbered(pairs)
  var left = sitting.known()
  while not left.is_empty() {
    waiting =
      left.chunks_by(at => sitting.witness(at)).flat_map(told => told[1..].map(at => numbers[at]))
    if left.all(at => waiting.has(numbers[at])) { return false }
    left.retain(at => waiting.has(numbers[at]))
  }

  true
}

fn Sitting.both(self, pair: Pair) -> Text { "{@label(pair.first)} and {@label(pair.second)}" }

// The reason has to lead from one of the two to the other by true steps, and go onward on the way.
fn expect_refusal(sitting: Sitting, standing: [Pair], refused: Pair, reply: Str) {
  (heading, some(_)) = reply.cut_text("\n  - ") else panic("there's no reason in {reply}")
  expect unwrapped(heading) == "Refused: {sitting.both(refused)} can't be one place."
  var trail = List<Size>(), goes_onward = false
  for step in items(reply, 2).filter(item => item.starts_with("- ")) {
    [from, to] = sitting.named_in(step) else panic("a step has two places")
    if trail.is_empty() { trail.push(from) }
    expect trail.last() == from
    trail.push(to)
    witness = sitting.witness(from)
    says = if witness is :crew(crew) { "{crew.ship} passed" } else { "log has" }
    if step == "- The {says} {sitting.label(from)} before {sitting.label(to)}." {
      expect sitting.witness(to) == witness and sitting.known().has(to)
      expect sitting.place(from).leagues < sitting.place(to).leagues
      goes_onward = true
    } else {
      expect step == "- You say that {sitting.label(from)} is {sitting.label(to)}."
      expect is_among(standing, from, to)
    }
  }

  expect goes_onward
  expect [trail[0], trail[trail.size - 1]].sorted() == [refused.first, refused.second].sorted()
}

fn Model.declare(edit self, sitting: Sitting, sightings: [Size], reply: Str) {
  if sightings.size == 1 {
    expect reply == "Name two places or more. Try: same A3 B1\n"
    return
  }

  var added = List<Pair>(), expected = List<Text>()
  for second in sightings[1..] {
    pair = Pair { first: sightings[0], second }
    standing = @pairs() + added
    if is_among(standing, pair.first, second) {
      expected.push("You already have {sitting.both(pair)} as one place.")
    } else if is_possible(sitting, standing + [pair]) {
      expected.push("Noted: {sitting.both(pair)} are one place.")
      added.push(pair)
    } else {
      expect_refusal(sitting, standing, pair, reply)
      return
    }
  }

  // The sitting has no record of these lines, so it has heard only what it got by `ask`.
  var asker = copy sitting, answers = ""
  for at in sightings {
    is_noted = added.any(pair => pair.first == at or pair.second == at)
    is_left_out = sitting.logged.has(at) or @told.has(at)
    if is_noted and not is_left_out {
      answer = asker.ask_sighting(at)
      if asker.all_heard(at) != sitting.all_heard(at) { answers.add(answer) }
      @told.push(at)
    }
  }

  usual = reply.strip_suffix(answers) else panic("{reply} doesn't end with {answers}")
  expect unwrapped(usual) == expected.join(" ") and usual.ends_with(".\n")
  if not added.is_empty() { @lines.push(added) }
}

fn Model.undo(edit self, sitting: Sitting, sightings: [Size], reply: Str) {
  undone = @pairs().filter(pair => match sightings.size {
    0 => @lines[@lines.size - 1].has(pair)
    1 => sightings.has(pair.first) or sightings.has(pair.second)
    else => sightings.has(pair.first) and sightings.has(pair.second)
  })

  @lines =
    @lines.map(line => line.filter(pair => not undone.has(pair))).filter(line => line.size > 0)
  if undone.is_empty() {
    expect reply.starts_with(
      if sightings.is_empty() { "There's nothing" } else { "You've declared no" }
    )
    return
  }

  reports = after(unwrapped(reply), "Undone: ").split_text(" Undone: ").map(each => copy each)
  expect reports.size == undone.size
  for at, pair in undone { expect_undone(sitting, @pairs(), pair, reports[at]) }
}

// If the two are still one place, the report has to lead from one to the other by what still
// stands.
fn expect_undone(sitting: Sitting, standing: [Pair], undone: Pair, report: Str) {
  numbers = numbered(standing)
  if numbers[undone.first] != numbers[undone.second] {
    expect report == "{sitting.both(undone)} are apart again."
    return
  }

  parts = report.split_text(" - ").list()
  expect parts[0] == "but {sitting.both(undone)} are still one place, by what else you've declared."
  var reached = undone.first
  for step in parts[1..] {
    [_, to] = sitting.named_in(step) else panic("a step has two places")
    expect step == "You say that {sitting.label(reached)} is {sitting.label(to)}."
    expect is_among(standing, reached, to)
    reached = to
  }

  expect reached == undone.second
}

test "declaring and undoing agree with a plain model, and each refusal's reason is true" (
  seed: Int,
) {
  var sitting = Sitting.new(seed, voyages: 2), model = Model {}, rng = random.new(seed)

  // With only a few sightings in play, the lines often repeat, cross and undo one another.
  in_play = rng.sample(sitting.told_in_port(), 12) + rng.sample(sitting.logged, rng.below(4))

  // This game gets the same questions, and no `same`.
  var unjoined = copy sitting
  for _ in 0..40 {
    if rng.below(2) == 0 {
      at = in_play[rng.below(in_play.size)]
      topic = Topic.all[rng.below(Topic.all.size)]
      if rng.below(8) > 0 and sitting.witness(at) is :crew(crew) {
        expect sitting.ask_topic(crew, topic) == unjoined.ask_topic(crew, topic)
      } else {
        expect sitting.ask_sighting(at) == unjoined.ask_sighting(at)
      }
    }

    is_undo = rng.below(3) == 0
    count = if is_undo { rng.between(0, 3) } else { rng.between(2, 4) }
    typed = List.filled_by(count, _ => in_play[rng.below(in_play.size)])
    sightings = Set.of(typed).keys()
    codes = typed.map(at => sitting.code(at)).join(" ")
    reply = sitting.say("{if is_undo { "undo" } else { "same" }} {codes}")
    if is_undo {
      model.undo(sitting, sightings, reply)
    } else {
      model.declare(sitting, sightings, reply)
    }

    page = sitting.say("chart")
    pairs = model.pairs().map(pair => "{sitting.code(pair.first)}={sitting.code(pair.second)}")
    expect declared_in(page) == if pairs.is_empty() { "nothing yet" } else { pairs.join(", ") }
  }

  for _ in model.lines { _ = sitting.say("undo") }
  for page in Crew.all.map(crew => "hear {crew.letter}") + ["chart", "guide"] {
    expect sitting.say(page) == unjoined.say(page)
  }
}
