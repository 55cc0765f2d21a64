// Turns a line that the player typed into a command.
import ./crews { Crew }

pub type Command = nothing | help | quit | crews | hear(Crew)

// The line isn't a command. The message is for the player.
pub data Mistake { message: Text }

// Splits a line into lower-case words. Only letters and digits count, so "Widow's" is "widows", and
// any word is safe to print back.
fn words_of(line: Str) -> List<Text> {
  var spaced = ""
  for char in line.lower_ascii().chars {
    match char {
      'a'..='z' | '0'..='9' => spaced.push_char(char)
      '\'' | '’' => {}
      else => spaced.push(' ')
    }
  }

  spaced.words().filter(word => word != "the").map(word => copy word)
}

pub fn parse(line: Str) -> Command {
  if line.is_blank() { return :nothing }
  words = words_of(line)
  verb = words.first() else return :help
  rest = words[1..]
  match verb {
    "help" => :help
    "quit" => alone(verb, rest, :quit)
    "crews" => alone(verb, rest, :crews)
    "hear" => :hear(crew_named(rest) else fail Mistake { message: "Hear which crew? Try: hear A" })
    else => fail Mistake { message: "I don't know how to \"{verb}\". Try: help" }
  }
}

fn alone(verb: Str, rest: [Text], command: Command) -> Command {
  if not rest.is_empty() { fail Mistake { message: "Type \"{verb}\" by itself." } }
  command
}

fn crew_named(words: [Text]) -> Crew? {
  for crew in Crew.all {
    if [crew.letter, crew.ship, crew.rig].any(name => words_of(name) == words) { return crew }
  }

  none
}
