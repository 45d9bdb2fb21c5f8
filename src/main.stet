// Reads the command line, and prints or saves the sheet that it asks for.
import cli
import io
import markup
import ./key_sheet
import ./puzzle { Number }
import ./puzzle_sheet

// Makes bicycle track puzzles as SVG pages.
data Options {
  command: Command,
  out: cli.File?,  // save the page in this file instead of printing it
}

type Command =
  | puzzle(number: Number?)  // draw a puzzle, or a random one if there's no number
  | key(number: Number)      // draw the answer key to a puzzle

Options is cli.Cli { command as "COMMAND", out as "-o --out" }

// Any number gives a puzzle, but one that's chosen for the user is kept short enough to type.
const largest_random_number = 999_999

// A sheet has the trails of the number that's printed on it, and so does a key.
claim before puzzle_sheet.draw(number, tracks) { identical(tracks, puzzle.make(number).tracks) }
claim before key_sheet.draw(solved) { identical(solved, puzzle.make(solved.number)) }

fn draw(command: Command) -> Html {
  // Each command draws its own kind of page, for the number that was asked for.
  claim before puzzle_sheet.draw(number, _) {
    command is :puzzle(given) and (given is none or given == number)
  }

  claim before key_sheet.draw(solved) { command is :key(number) and solved.number == number }

  match command {
    :puzzle(given) => {
      number: Number = given else (1 + Random.below(largest_random_number))
      puzzle_sheet.draw(number, puzzle.make(number).tracks)
    }
    :key(number) => key_sheet.draw(puzzle.make(number))
  }
}

fn main() -> u8 {
  options = cli.read<Options>("which-way") catch e { return cli.report(e) }
  svg = draw(options.command).xml()
  io.save_or_print(options.out?.path(), add => add(svg)) catch e {
    return io.report(1, "which-way: {e}")
  }

  0
}
