// Reads commands from standard input, a line at a time, and prints the answers.
import cli
import io
import ./levels { Level, level_count }
import ./session { Session }

const fresh_seeds = 100_000  // A seed that the program picks is short enough to pass to a friend.

type LevelNumber = Int where 1 <= it <= level_count

// The Lids Want a Divorce: pair lids with containers so that no two would run off together.
data Options {
  level: LevelNumber = 1,  // the level to start at
  seed: Int?,              // deal the same cupboard again
}

Options is cli.Cli

fn play(level: Level, seed: Int) {
  var session = Session(level, seed), input = io.stdin()
  Console.print("{session.welcome()}\n")
  while not session.is_over and input.read_line() is some(line) {
    answer = session.answer(line.utf8_lossy())
    Console.print("{answer}\n")
  }
}

fn main() -> u8 {
  options = cli.read<Options>("lids") catch e { return cli.report(e) }
  level = Level.numbered(options.level) else panic("each LevelNumber has a level")
  play(level, options.seed else Random.below(fresh_seeds)) catch e {
    return io.report(2, "lids: {e}")
  }

  0
}
