// Turns a line that the player typed into a command.
import unicode
import ./coast { Topic }
import ./crews { Crew }
import ./witness { Witness }
import ./world { World }

pub type Command =
  | nothing
  | help
  | quit
  | crews
  | hear(Crew)
  | hear_log
  | ask_places(List<Size>)
  | ask_topic(Crew, Topic)
  | same(first: Size, others: List<Size>)
  | undo(List<Size>)
  | chart
  | guide
  | send
  | letters
  | reveal_coast

spec fn Command.places(self) -> [Size] {
  match self {
    :ask_places(places) | :undo(places) => places
    :same(first, others) => [first] + others
    else => []
  }
}

// The line isn't a command. The message is for the player.
pub data Mistake { message: Text }

// Splits a line into lower-case words. Only letters and digits count, so "Widow's" is "widows", and
// any word is safe to print back.
fn words_of(line: Str) -> List<Text> {
  var spaced = ""
  for char in line.lower_ascii().chars {
    match char {
      '\'' | '’' | 'ʼ' => {}  // Unicode counts the last as a letter.
      _ if unicode.is_letter(char) or unicode.is_digit(char) => spaced.push_char(char)
      else => spaced.push(' ')
    }
  }

  spaced.words().filter(word => word != "the").map(word => copy word)
}

// A sign counts however it's encoded, as a full-width "？" does for "?".
fn has_sign(line: Str, sign: Str) -> Bool { unicode.nfkc(line).contains(sign) }

// `known` are the sightings that the player may name.
pub fn parse(line: Str, world: World, known: [Size], at_sea: [Crew]) -> Command {
  // No command hears a crew that's at sea, or asks it about a topic.
  claim if succeeds and result is :hear(crew) | :ask_topic(crew, _) { not at_sea.has(crew) }

  // A place counts once, however often the line names it.
  claim if succeeds {
    every at in result.places() { result.places().count_of(at) == 1 }
  }

  if line.is_blank() { return :nothing }
  words = words_of(line)
  verb = words.first() else return :help
  rest = words[1..]
  match verb {
    "help" => :help
    "send" | "undo" | "reveal" | "quit" if rest.is_empty() and has_sign(line, "?") => :help
    "quit" => alone(verb, rest, :quit)
    "crews" => alone(verb, rest, :crews)
    "chart" => alone(verb, rest, :chart)
    "guide" => alone(verb, rest, :guide)
    "send" => alone(verb, rest, :send)
    "letters" => alone(verb, rest, :letters)
    "reveal" => alone(verb, rest, :reveal_coast)
    "hear" => match witness_addressed(rest, at_sea) {
      some(:crew(crew)) => :hear(crew)
      some(:log) => :hear_log
      none => fail Mistake { message: "Hear which crew? Try: hear A" }
    }
    "ask" => question(rest, world, known, at_sea)
    "same" if has_sign(line, "!=") or has_sign(line, "≠") => fail Mistake {
      message: "\"same\" only joins places. To part them, try: undo A3 B1",
    }
    "same" | "undo" if has_several_pairs(line, rest, world, known) => fail Mistake {
      message: "Give one pair at a time. Try: {verb} A3 B1",
    }
    "same" => {
      places = places_named(rest, world, known)
      if places.size < 2 {
        fail Mistake { message: "Name two places or more. Try: same A3 B1" }
      }

      :same(places[0], places[1..].list())
    }
    "undo" => :undo(if rest.is_empty() { [] } else { places_named(rest, world, known) })
    else => fail Mistake { message: "I don't know how to \"{verb}\". Try: help" }
  }
}

fn alone(verb: Str, rest: [Text], command: Command) -> Command {
  if not rest.is_empty() { fail Mistake { message: "Type \"{verb}\" by itself." } }
  command
}

// Reads what follows "ask": some places, or a witness and a topic or some of its places.
fn question(words: [Text], world: World, known: [Size], at_sea: [Crew]) -> Command {
  usage = Mistake {
    message: "Ask about a place, or ask a crew about a topic. Try: ask B1, or ask A about dangers",
  }

  about = words.find_where(word => word == "about")
  subject = words[if about is some(at) { at + 1 } else { 0 }..]
  if subject.is_empty() { fail usage }
  asked = words[..about else 0]
  addressed = witness_addressed(asked, at_sea)
  if witness_named(subject) is not none { fail usage }
  if asked.is_empty() {
    if topic_named(subject) is not none { fail usage }
    return :ask_places(places_named(subject, world, known))
  }

  if addressed is none and topic_named(subject) is not none {
    // A crew that's asked one thing about a place tells the rest too.
    return :ask_places(places_named(asked, world, known))
  }

  teller = addressed else fail usage
  if topic_named(subject) is some(topic) {
    return if teller is :crew(crew) { :ask_topic(crew, topic) } else { :hear_log }
  }

  places = places_named(subject, world, known) catch _ {
    fail Mistake {
      message: "Ask a crew about one of its places, or about shores, landmarks, wildlife, dangers or water.",
    }
  }

  if places.first_where(at => world.sightings[at].witness != teller) is some(at) {
    name = world.sightings[at].name
    fail Mistake {
      message: match teller {
        :crew(crew) => "Nobody on the {crew.ship} has heard of {name}."
        :log => "The log has no place called {name}."
      },
    }
  }

  :ask_places(places)
}

fn topic_named(words: [Text]) -> Topic? {
  [word] = words else return none
  Topic.all.first_where(topic => word == topic.name or word == topic.plural)
}

// Reads one or more places, and returns each once, where it's first named.
fn places_named(words: [Text], world: World, known: [Size]) -> List<Size> {
  claim if succeeds {
    every at in result { result.count_of(at) == 1 }
  }

  var places = List<Size>()
  for mention in mentions(words, world, known) { places.push_unique(mention.place) }
  if places.is_empty() { fail Mistake { message: "Name a place, such as A3." } }
  places
}

// A code or a full name, and the positions of its words.
data Mention { place: Size, first_word: Size, last_word: Size }

// Reads codes and full names, with or without "and" or "as" between them.
fn mentions(words: [Text], world: World, known: [Size]) -> List<Mention> {
  var found = List<Mention>(), at = 0
  while words.get(at) is some(word) {
    decreases words.size - at

    if word == "and" or word == "as" {
      at += 1
    } else if known.first_where(each => world.sightings[each].code().equals_no_case_ascii(word))
        is some(place) {
      found.push(Mention { place, first_word: at, last_word: at })
      at += 1
    } else if leading_name(words[at..], world, known) is some((place, word_count)) {
      found.push(Mention { place, first_word: at, last_word: at + word_count - 1 })
      at += word_count
    } else {
      fail Mistake {
        message: "No crew in port has told of \"{word}\". Give a place's code, such as A3, or its full name.",
      }
    }
  }

  found
}

// Whether the line has a comma, or two different places, between one equals sign and the next.
// `rest` is its words after the verb. An unknown place among them is a mistake, whatever the signs.
fn has_several_pairs(line: Str, rest: [Text], world: World, known: [Size]) -> Bool {
  parts = split_at_equals_signs(line)
  if parts.size < 3 { return false }
  named = mentions(rest, world, known)
  last_part = parts.size - 1
  if parts[1..last_part].any(part => has_sign(part, ",")) { return true }

  // A sign may stand inside a name, so the places are read from the whole line, not part by part.
  var part_of_word = List<Size>()
  for number, part in parts { part_of_word.grow_by(words_of(part).size, number) }
  part_of_rest = part_of_word[1..]
  for at in 1..named.size {
    (earlier, later) = (named[at - 1], named[at])
    number = part_of_rest[earlier.first_word]
    is_between_signs = 0 < number < last_part and part_of_rest[later.last_word] == number
    if is_between_signs and earlier.place != later.place { return true }
  }

  false
}

fn split_at_equals_signs(line: Str) -> List<Text> {
  var parts: List<Text> = [""]
  for char in line.chars {
    if char == '=' or (char.utf8_size() > 1 and has_sign("{char}", "=")) {
      parts.push("")
    } else {
      parts[parts.size - 1].push_char(char)
    }
  }

  parts
}

// Returns the sighting whose name the words begin with, and how many of them it takes. Only the
// letters have to agree, since punctuation may have split a word or joined two.
fn leading_name(words: [Text], world: World, known: [Size]) -> (Size, Size)? {
  claim if result is some((_, word_count)) { 1 <= word_count <= words.size }

  for at in known {
    letters = words_of(world.sightings[at].name).join("")
    var left = letters[..]
    for number, word in words {
      left = left.strip_prefix(word) else break
      if left.is_empty() { return (at, number + 1) }
    }
  }

  none
}

// Returns the witness that a line speaks to, which can't be a crew that's at sea.
fn witness_addressed(words: [Text], at_sea: [Crew]) -> Witness? {
  witness = witness_named(words)
  if witness is some(:crew(crew)) and at_sea.has(crew) {
    fail Mistake { message: "The {crew.ship} is still at sea." }
  }

  witness
}

fn witness_named(words: [Text]) -> Witness? {
  if words is ["l"] | ["log"] { return :log }
  for crew in Crew.all {
    if [crew.letter, crew.ship, crew.rig, crew.speaker].any(name => words_of(name) == words) {
      return :crew(crew)
    }
  }

  none
}
