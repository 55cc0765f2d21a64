import random
import unicode
import ./reading { unwrapped }
import ./sitting { replies }
import ./world { Sighting }

const coast_one: World = world.generate(1)

fn read_on(real: World, line: Str) -> Command {
  parse(line, real, real.sighting_numbers(), at_sea: [])
}

fn read_line(line: Str) -> Command { read_on(coast_one, line) }

test "a crew is named by its letter, its ship or its rig" {
  expect read_line(each("hear a", " Hear  the MARIGOLD. ", "hear fishing boat")) == :hear(:fishers)
  expect read_line(each("hear", "hear H", "hear A B")) fails Mistake { .. }
}

test "a mistake doesn't echo control characters" {
  expect read_line("\u{1b}x\u{7}") fails Mistake { message: "I don't know how to \"x\". Try: help" }
}

test "words after a command that takes none are a mistake" {
  expect read_line("quit smoking") fails Mistake { .. }
}

test "every place can be named by its code or its name" (seed: Int) {
  real = world.generate(seed)
  for at, sighting in real.sightings {
    expect read_on(real, "ask {sighting.code()}, and {sighting.name}") == :ask_sightings([at])
  }
}

type Form = code | name | printed | listed

fn Form.write(self, told: Sighting) -> Text {
  match self {
    :code => told.code()
    :name => copy told.name
    :printed => "{told.name} ({told.code()})"
    :listed => "{told.code()}   {told.name}"
  }
}

// With only a few sightings in play, a line often repeats one.
type Pick = Int where 0 <= it < 4

test "a place counts once, where it's first named, however often and in whatever form" (
  seed: Int,
  picks: List<(Pick, Form)>,
) {
  if picks.is_empty() { return }
  real = world.generate(seed)
  var rng = random.new(seed)
  in_play = rng.sample(real.sighting_numbers(), 4)
  named = picks.map(((pick, _)) => in_play[pick])
  sightings =
    in_play.filter(at => named.has(at)).sorted_by(at => named.find(at) else panic("named"))
  typed = picks
    .map(((pick, form)) => form.write(real.sightings[in_play[pick]]))
    .join(each(" ", ", ", " and ", " = "))
  expect read_on(real, "ask {typed}") == :ask_sightings(sightings)
  expect read_on(real, "ask {typed} about water") == :ask_sightings(sightings)
  expect read_on(real, "undo {typed}") == :undo(sightings)
  if sightings.size == 1 {
    expect read_on(real, "same {typed}") fails Mistake {
      message: "Name two places or more. Try: same A3 B1",
    }
  } else {
    expect read_on(real, "same {typed}") == :same(sightings[0], sightings[1..].list())
  }
}

test "the ways to ask" {
  expect read_line(each("ask a2", "ask about Donkey Nose", "ask the Marigold about A2"))
    == :ask_sightings([1])
  expect read_line("ask B1 about water") == :ask_sightings([20])
  expect read_line("ask Nan Tolley about water") == :ask_topic(:fishers, :water)
  expect read_line("ask Granny’s Nose") == :ask_sightings([4])
  expect read_line(each("ask A about danger", "ask marigold about dangers"))
    == :ask_topic(:fishers, :danger)
  expect read_line(
    each("ask", "ask A", "ask A about", "ask about water", "ask A21", "ask and", "ask A about love")
  ) fails Mistake { .. }
  expect read_line("ask B about A2") fails Mistake {
    message: "Nobody on the Petrel has heard of Donkey Nose.",
  }
}

test "the log is heard and asked as a crew is" {
  expect read_line(each("hear l", "hear the log", "ask L about {each(Topic.all).plural}"))
    == :hear_log
  expect read_line(each("hear L A", "ask L", "ask L about", "ask L about love")) fails Mistake {
    ..,
  }

  expect read_line("ask L about A2") fails Mistake {
    message: "The log has no place called Donkey Nose.",
  }
}

test "`same` takes two places or more" {
  expect read_line(each("same A2 B1", "same A2 as B1", "same A2 and B1")) == :same(1, [20])
  expect read_line(each("same", "same A2")) fails Mistake { .. }
}

test "a word in other letters isn't taken for no word at all" {
  expect read_line(each("undo Ａ５", "same A5 B1 Ｃ２", "reveal нет")) fails Mistake { .. }
}

test "a name is known whichever apostrophe the keyboard gives" {
  expect read_line("ask Granny{each("´", "`", "‘", "ʼ")}s Nose") == :ask_sightings([4])
}

const punctuation: List<Char> = List
  .filled_by(0x3000, code => u32(code))
  .filter_map(code => Char.of(code))
  .filter(char => unicode.is_punctuation_or_symbol(char))

test "every name is known whatever its punctuation" (seed: Int, choice: u16) {
  real = world.generate(seed)
  replaced = each("'", " ")
  mark = each("{punctuation[Int(choice) % punctuation.size]}", "")
  for at, sighting in real.sightings {
    typed = sighting.name.replace(replaced, mark)
    expect read_on(real, "ask {typed} {typed}") == :ask_sightings([at])
  }
}

test "a bare command that changes the game is only asked about, wherever the question mark is" (
  choices: List<u16>,
  split: u8,
) {
  verb = each("send", "Undo", "reveal", "QUIT")
  marks = choices.map(choice => "{punctuation[Int(choice) % punctuation.size]} ")
  at = Int(split) % (marks.size + 1)
  (before, behind) = (marks[..at].join(""), marks[at..].join(""))
  mark = each("?", "？")
  for line in [
    "{mark}{before}{verb}{behind}",
    "{before}{mark}{verb}{behind}",
    "{before}{verb}{mark}{behind}",
    "{before}{verb} {behind}{mark}",
  ] {
    expect parse(line, coast_one, known: [], at_sea: []) == :help
  }
}

test "any other line means the same with a question mark as without" {
  line = each("crews", "chart", "guide", "letters", "hear A", "ask A5", "same A5 B1", "undo A5")
  expect read_line("{line}?") == read_line(line)
  expect read_line("send it?") fails Mistake { message: "Type \"send\" by itself." }
}

test "other punctuation doesn't stop a command" {
  expect ["send!", "undo.", "reveal...", "(quit)"].map(line => read_line(line))
    == [:send, :undo([]), :reveal_coast, :quit]
}

// The sign is tried at every position, so the time grows with the square of the line's length.
type NameChoices = List<u8> where it.size <= 32

test "a `same` line is refused for a not-equal sign anywhere in it, whatever it names" (
  choices: NameChoices,
) {
  sightings = coast_one.sightings
  names = sightings.flat_map(told => [told.code(), copy told.name].list()) + ["Z9", "and", "=", "?"]
  parts: List<Text> = ["Same"] + choices.map(at => copy names[Int(at) % names.size])
  sign = each("!=", "≠", "！＝", "=\u{338}")
  gap = each("", " ")
  for at in 0..=parts.size {
    line = [parts[..at].join(" "), copy sign, parts[at..].join(" ")].join(gap)
    expect read_line(line) fails Mistake {
      message: "\"same\" only joins places. To part them, try: undo A3 B1",
    }
  }
}

type Piece = sighting(Pick, Form) | equals(is_wide: Bool) | comma(is_wide: Bool) | and_word

// It's easy to draw a line so long that it's sure to be refused.
type Pieces = List<Piece> where it.size <= 10

fn Piece.write(self, in_play: [Sighting]) -> Text {
  match self {
    :sighting(pick, form) => " {form.write(in_play[pick])} "
    :equals(is_wide) => if is_wide { "＝" } else { "=" }
    :comma(is_wide) => if is_wide { "，" } else { "," }
    :and_word => " and "
  }
}

// Whether these pieces may stand between one equals sign and the next.
fn is_one_link(pieces: [Piece]) -> Bool {
  picks = pieces.filter_map(piece => if piece is :sighting(pick, _) { pick } else { none })
  Set.of(picks).size <= 1 and not pieces.any(piece => piece is :comma(_))
}

fn outcome(real: World, line: Str) -> Text {
  command = read_on(real, line) catch mistake { return mistake.message }
  "{command}"
}

test "a line is one list of places, unless a comma or two places lie between equals signs" (
  seed: Int,
  before: Pieces,
  between: Pieces,
  behind: Pieces,
) {
  real = world.generate(seed)
  var rng = random.new(seed)
  in_play = rng.sample(real.sightings, 4)
  sign: List<Piece> = [:equals(rng.below(2) == 0)]
  pieces = before + each(List<Piece>(), sign + between + sign) + behind
  stretches = pieces.split_where(piece => piece is :equals(_))
  is_list = every at in 1..stretches.size - 1 { is_one_link(stretches[at]) }

  typed = pieces.map(piece => piece.write(in_play)).join("")
  plain = pieces
    .map(piece => match piece {
      :sighting(pick, _) => " {in_play[pick].code()}"
      :equals(_) | :comma(_) => ""
      :and_word => " and"
    })
    .join("")

  for verb in ["same", "undo"] {
    refusal = "Give one pair at a time. Try: {verb} A3 B1"
    expect outcome(real, "{verb}{typed}")
      == if is_list { outcome(real, "{verb}{plain}") } else { refusal }
    expect outcome(real, "{verb}{typed} Z9").starts_with("No crew in port has told of \"z9\"")
  }

  expect outcome(real, "ask{typed}") == outcome(real, "ask{plain}")
}

test "a sign inside a name doesn't make two places of it, or hide the others" {
  expect read_line(
    each("same Granny's=Nose=B1", "same A5=Cape=Punctual (B1)=", "same Granny's=Nose Cape=Punctual")
  ) == :same(4, [20])
  expect read_line(
    each("same Granny's=Nose B1 C2=D1", "same A5=Cape, Punctual=C2", "=same A5 B1=")
  ) fails Mistake { message: "Give one pair at a time. Try: same A3 B1" }
}

test "an `undo` of several pairs is refused even with `!=`, or with no place at all" {
  expect read_line(each("undo A5!=B1, A2!=C1", "undo =,=")) fails Mistake {
    message: "Give one pair at a time. Try: undo A3 B1",
  }

  expect read_line("undo =,=?") == :help
}

test "an equal sign still joins, and an undo may say that two places aren't equal" {
  expect read_line(each("same A2=B1", "same A2 == B1", "same A2 = B1!")) == :same(1, [20])
  expect read_line(each("same A2 <> B1", "same A2 =/= B1")) == :same(1, [20])
  expect read_line("undo A2 != B1") == :undo([1, 20])
}

// Each of the lines is refused with its message, in a new game.
fn expect_refusals(refusals: [(Str, Str)]) {
  for (line, message) in refusals { expect unwrapped(replies(line)) == message }
}

test "a `same` or an `undo` with several faults gets the refusal that comes first" {
  expect_refusals([
    ("same A2=C1, Z9=B1 ≠ C2", `"same" only joins places. To part them, try: undo A3 B1`),
    (
      "undo A2=C1, A5=Z9",
      `No crew in port has told of "z9". Give a place's code, such as A3, or its full name.`,
    ),
    ("undo A5!=B1, A2!=C1", "Give one pair at a time. Try: undo A3 B1"),
    ("undo =,=", "Give one pair at a time. Try: undo A3 B1"),
    ("same =,=", "Give one pair at a time. Try: same A3 B1"),
    ("same A5=Cape, Punctual=C2", "Give one pair at a time. Try: same A3 B1"),
    ("undo and", "Name a place, such as A3."),
    ("same", "Name a place, such as A3."),
  ])
  expect replies("undo =,=?") == replies("help")
}

test "a question that can't be answered gets the refusal that comes first" {
  usage = "Ask about a place, or ask a crew about a topic. Try: ask B1, or ask A about dangers"
  expect_refusals([
    ("ask", usage),
    ("ask water", usage),
    ("ask A", usage),
    ("ask A about B", usage),
    ("ask A5 about love", usage),
    ("ask D about", usage),
    ("ask D about B", "The Grampus is still at sea."),
    ("ask Old Enoch about D1", "The Grampus is still at sea."),
    (
      "ask A about love",
      "Ask a crew about one of its places, or about shores, landmarks, wildlife, dangers or water.",
    ),
    ("ask L about A2", "The log has no place called Donkey Nose."),
    (
      "ask water about water",
      `No crew in port has told of "water". Give a place's code, such as A3, or its full name.`,
    ),
  ])
}

test "any other line that isn't a command is told what to try" {
  expect_refusals([
    ("hear H", "Hear which crew? Try: hear A"),
    ("dance", `I don't know how to "dance". Try: help`),
    ("chart now", `Type "chart" by itself.`),
  ])
}
