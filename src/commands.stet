// Turns a line that the player typed into a command. Each verb has a function that reads the rest
// of the line, and tries its refusals in the order that they're written.
import ./coast { Topic }
import ./crews { Crew }
import ./witness { Witness }
import ./words { Word, are_words_of, equals_signs, has_sign, words_of }
import ./world { World }

pub type Command =
  | nothing
  | help
  | quit
  | crews
  | hear(Crew)
  | hear_log
  | ask_sightings(List<Size>)
  | ask_topic(Crew, Topic)
  | same(first: Size, others: List<Size>)
  | undo(List<Size>)
  | chart
  | guide
  | send
  | letters
  | reveal_coast

spec fn Command.sightings(self) -> [Size] {
  match self {
    :ask_sightings(sightings) | :undo(sightings) => sightings
    :same(first, others) => [first] + others
    else => []
  }
}

// The line isn't a command. The message is for the player.
pub data Mistake { message: Text }

// `known` are the sightings that the player may name.
pub fn parse(line: Str, world: World, known: [Size], at_sea: [Crew]) -> Command {
  // No command hears a crew that's at sea, or asks it about a topic.
  claim if succeeds and result is :hear(crew) | :ask_topic(crew, _) { not at_sea.has(crew) }

  // A sighting counts once, however often the line names it.
  claim if succeeds {
    every at in result.sightings() { result.sightings().count_of(at) == 1 }
  }

  if line.is_blank() { return :nothing }
  words = words_of(line)
  if words.is_empty() { return :help }
  verb = words[0].text
  rest = words[1..]

  // A line such as "send?" asks what the command does, and mustn't carry it out.
  if verb is "send" | "undo" | "reveal" | "quit" and rest.is_empty() and has_sign(line, "?") {
    return :help
  }

  match verb {
    "help" => :help
    "quit" => alone(verb, rest, :quit)
    "crews" => alone(verb, rest, :crews)
    "chart" => alone(verb, rest, :chart)
    "guide" => alone(verb, rest, :guide)
    "send" => alone(verb, rest, :send)
    "letters" => alone(verb, rest, :letters)
    "reveal" => alone(verb, rest, :reveal_coast)
    "hear" => read_hear(rest, at_sea)
    "ask" => read_ask(rest, world, known, at_sea)
    "same" => read_same(line, rest, world, known)
    "undo" => read_undo(line, rest, world, known)
    else => fail Mistake { message: "I don't know how to \"{verb}\". Try: help" }
  }
}

fn alone(verb: Str, rest: [Word], command: Command) -> Command {
  if not rest.is_empty() { fail Mistake { message: "Type \"{verb}\" by itself." } }
  command
}

fn read_hear(words: [Word], at_sea: [Crew]) -> Command {
  witness = witness_named(words) else fail Mistake { message: "Hear which crew? Try: hear A" }
  refuse_if_at_sea(witness, at_sea)
  match witness {
    :crew(crew) => :hear(crew)
    :log => :hear_log
  }
}

// What stands on one side of "about". Any other words have to be sightings, if they're read at all.
type Phrase = nothing | witness(Witness) | topic(Topic) | other

fn phrase(words: [Word]) -> Phrase {
  if words.is_empty() { return :nothing }
  if witness_named(words) is some(witness) { return :witness(witness) }
  if topic_named(words) is some(topic) { :topic(topic) } else { :other }
}

fn read_ask(words: [Word], world: World, known: [Size], at_sea: [Crew]) -> Command {
  about = words.find_where(word => word.text == "about")
  before = words[..about else 0]
  subject = words[if about is some(at) { at + 1 } else { 0 }..]
  asked = phrase(before)

  // A crew that's at sea says so, whatever it's asked.
  if asked is :witness(witness) and not subject.is_empty() { refuse_if_at_sea(witness, at_sea) }

  match (asked, phrase(subject)) {
    // ask A3, or ask about A3
    (:nothing, :other) => :ask_sightings(each_once(mentions(subject, world, known)))
    // ask A3 about water, which gets the rest of what the crew knows too
    (:other | :topic(_), :topic(_)) => :ask_sightings(each_once(mentions(before, world, known)))
    // ask A about water
    (:witness(:crew(crew)), :topic(topic)) => :ask_topic(crew, topic)
    // ask L about water
    (:witness(:log), :topic(_)) => :hear_log
    // ask A about A3
    (:witness(witness), :other) => :ask_sightings(own_sightings(witness, subject, world, known))
    else => fail Mistake {
      message: "Ask about a place, or ask a crew about a topic. Try: ask B1, or ask A about dangers",
    }
  }
}

// Reads sightings that all have to be this witness's.
fn own_sightings(witness: Witness, words: [Word], world: World, known: [Size]) -> List<Size> {
  sightings = each_once(mentions(words, world, known)) catch _ {
    fail Mistake {
      message: "Ask a crew about one of its places, or about shores, landmarks, wildlife, dangers or water.",
    }
  }

  if sightings.first_where(at => world.sightings[at].witness() != witness) is some(at) {
    name = world.sightings[at].name
    fail Mistake {
      message: match witness {
        :crew(crew) => "Nobody on the {crew.ship} has heard of {name}."
        :log => "The log has no place called {name}."
      },
    }
  }

  sightings
}

fn read_same(line: Str, words: [Word], world: World, known: [Size]) -> Command {
  if has_sign(line, "!=") or has_sign(line, "≠") {
    fail Mistake { message: "\"same\" only joins places. To part them, try: undo A3 B1" }
  }

  named = mentions(words, world, known)
  if has_several_pairs(line, named) { fail one_pair_at_a_time("same") }
  sightings = each_once(named)
  if sightings.size < 2 {
    fail Mistake { message: "Name two places or more. Try: same A3 B1" }
  }

  :same(sightings[0], sightings[1..].list())
}

fn read_undo(line: Str, words: [Word], world: World, known: [Size]) -> Command {
  named = mentions(words, world, known)
  if has_several_pairs(line, named) { fail one_pair_at_a_time("undo") }
  :undo(if words.is_empty() { [] } else { each_once(named) })
}

fn one_pair_at_a_time(verb: Str) -> Mistake {
  Mistake { message: "Give one pair at a time. Try: {verb} A3 B1" }
}

// Whether the line has a comma, or two different sightings, between one equals sign and the next. A
// sign may stand inside a name, and that sighting is then not between two.
fn has_several_pairs(line: Str, named: [Mention]) -> Bool {
  signs = equals_signs(line)
  if signs.size < 2 { return false }
  if has_sign(line[signs[0]..signs[signs.size - 1]], ",") { return true }
  any at in 1..named.size {
    named[at - 1].sighting != named[at].sighting
      and is_between_signs(signs, named[at - 1].first_word_start, named[at].last_word_start)
  }
}

// Whether there's a sign before `from` and another after `to`, and none in between.
fn is_between_signs(signs: [Size], from: Size, to: Size) -> Bool {
  next = signs.partition_point(sign => sign < from)
  0 < next < signs.size and to < signs[next]
}

// A code or a full name, and where it is in the line.
data Mention { sighting: Size, first_word_start: Size, last_word_start: Size }

// Reads codes and full names, with or without "and" or "as" between them. Any other word is
// refused.
fn mentions(words: [Word], world: World, known: [Size]) -> List<Mention> {
  var found = List<Mention>(), at = 0
  while words.get(at) is some(word) {
    decreases words.size - at

    if word.text is "and" | "as" {
      at += 1
      continue
    }

    (sighting, word_count) = leading_sighting(words[at..], world, known) else fail Mistake {
      message: "No crew in port has told of \"{word.text}\". Give a place's code, such as A3, or its full name.",
    }

    at += word_count
    found.push(Mention {
      sighting,
      first_word_start: word.start,
      last_word_start: words[at - 1].start,
    })
  }

  found
}

// Returns each sighting once, where it's first named. Having none is refused.
fn each_once(named: [Mention]) -> List<Size> {
  claim if succeeds {
    every at in result { result.count_of(at) == 1 }
  }

  if named.is_empty() { fail Mistake { message: "Name a place, such as A3." } }
  var sightings = List<Size>()
  for mention in named { sightings.push_unique(mention.sighting) }
  sightings
}

// Returns the sighting whose code or name the words begin with, and how many of them it takes.
fn leading_sighting(words: [Word], world: World, known: [Size]) -> (Size, Size)? {
  claim if result is some((_, word_count)) { 1 <= word_count <= words.size }

  first = try words.first()
  for at in known {
    if world.sightings[at].code().equals_no_case_ascii(first.text) { return (at, 1) }
  }

  // Only a name's letters have to agree, since punctuation may have split a word or joined two.
  for at in known {
    letters = letters_of(world.sightings[at].name)
    var left = letters[..]
    for number, word in words {
      left = left.strip_prefix(word.text) else break
      if left.is_empty() { return (at, number + 1) }
    }
  }

  none
}

fn letters_of(name: Str) -> Text {
  var letters = ""
  for word in words_of(name) { letters.add(word.text) }
  letters
}

fn topic_named(words: [Word]) -> Topic? {
  [word] = words else return none
  Topic.all.first_where(topic => word.text == topic.name or word.text == topic.plural)
}

fn witness_named(words: [Word]) -> Witness? {
  if words is [word] and word.text is "l" | "log" { return :log }
  for crew in Crew.all {
    if [crew.letter, crew.ship, crew.rig, crew.speaker].any(name => are_words_of(name, words)) {
      return :crew(crew)
    }
  }

  none
}

fn refuse_if_at_sea(witness: Witness, at_sea: [Crew]) {
  if witness is :crew(crew) and at_sea.has(crew) {
    fail Mistake { message: "The {crew.ship} is still at sea." }
  }
}
