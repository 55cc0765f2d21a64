// Plays a game on standard input and output, a line at a time.
import cli
import io
import ./game { Game }

// Interview sailors, and decide which of their stories are about the same places.
data Options {
  coast: Int?,  // play this coast, and not a random one
}

Options is cli.Cli { coast as "--coast NUMBER" }

// A random coast gets a number that's short enough to pass on to a friend.
const random_coast_count = 1_000_000

fn main() -> u8 {
  options = cli.read<Options>("seven-names") catch e { return cli.report(e) }
  var game = Game.new(options.coast else Random.below(random_coast_count))
  Console.print(game.introduction())

  var input = io.stdin()
  while not game.is_over {
    line = input.read_line() catch e { return io.report(1, "seven-names: {e}") }
    reply = game.respond((line else break).utf8_lossy())
    if not reply.is_empty() { Console.print(reply) }
  }

  0
}
