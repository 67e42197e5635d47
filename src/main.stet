// Plays the game on standard input and output, a line at a time.
import cli
import io
import ./game { Game }

// Anchor in the Wheat: wind a rope round fence posts, so that it holds until the right ones are
// pulled. Type help in the game for its commands.
data Options {}

Options is cli.Cli

fn main() -> u8 {
  _ = cli.read<Options>("anchor") catch e { return cli.report(e) }
  var game = Game.new(), input = io.stdin()
  Console.print("{game.opening()}\n")
  while not game.is_over {
    next = input.read_line() catch e { return io.report(2, "anchor: {e}") }
    line = next else break
    Console.print("{game.respond(line.utf8_lossy())}\n")
  }

  0
}
