// albatross [--seed N]
//
// Plays one season on standard input and output, a whole line at a time.
import cli
import io
import ./game { Game }
import ./page { Page }

// Coach a nervous mail pilot by explaining each flight to her.
data Options {
  seed: u32?,  // play this season again, with the same pilot and weather
}

Options is cli.Cli { seed as "--seed N" }

fn show(page: Page) {
  for line in page.lines { Console.print(line) }
}

fn play(seed: Int) {
  var game = Game.new(seed), input = io.stdin()
  show(game.opening())
  while not game.has_quit {
    line = input.read_line() else return
    show(game.respond(line.utf8_lossy()))
  }
}

fn main() -> u8 {
  options = cli.read<Options>("albatross") catch e { return cli.report(e) }
  seed = if options.seed is some(chosen) { Int(chosen) } else { Random.below(100_000) }
  play(seed) catch e { return io.report(1, "albatross: {e}") }
  0
}
