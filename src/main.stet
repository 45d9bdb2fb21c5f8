// Reads the command line, and prints or saves the sheet that it asks for.
import cli
import io
import ./guided { Guided }
import ./guided_key
import ./guided_sheet
import ./key_sheet
import ./puzzle { Number }
import ./puzzle_set { Entry, PerLevel, own_guided }
import ./puzzle_sheet
import ./set_file

// Makes bicycle track puzzles as SVG pages, and sets of them as HTML files.
data Options {
  command: Command,
  out: cli.File?,  // save to this file instead of printing
}

type Command =
  | puzzle(number: Number?, PageOptions)  // draw a puzzle, or a random one if there's no number
  | key(number: Number, PageOptions)  // draw the answer key to a puzzle
  | set(number: Number?, SetOptions)  // draw a graded set, or a random one if there's no number
  | answers(number: Number, AnswerOptions)  // list a set's answers, and draw its keys

data PageOptions {
  guided: Bool,  // mark eight spots to measure at, with a table for the readings
}

data SetOptions {
  each: PerLevel = 2,  // how many guided, plain and loop puzzles
  example: Number?,    // begin with the guided key to this puzzle, as a worked example
}

data AnswerOptions {
  each: PerLevel = 2,  // how many guided, plain and loop puzzles
}

SetOptions is cli.Cli { each as "--each K", example as "--example M" }
AnswerOptions is cli.Cli { each as "--each K" }
Options is cli.Cli { command as "COMMAND", out as "-o --out" }

// Any number gives a puzzle, but one that's chosen for the user is kept short enough to type.
const largest_random_number = 999_999

type NoSpots { number: Number, next: Number }
type ExampleInSet { number: Number, start: Number, next: Number }

fn main() -> u8 {
  options = cli.read<Options>("which-way") catch e { return cli.report(e) }
  contents = draw(options.command) catch e {
    return match e {
      NoSpots { number, next } => io.report(
        1,
        "which-way: no spots were found for puzzle {number}. The next number that has some is {next}.",
      )
      ExampleInSet { number, start, next } => io.report(
        1,
        "which-way: puzzle {number} is in set {start}, so the example would give its answer away. The next number that would do is {next}.",
      )
    }
  }

  io.save_or_print(options.out?.path(), add => add(contents)) catch e {
    return io.report(1, "which-way: {e}")
  }

  0
}

// No sheet or key is drawn except through `draw`, so its claims cover the whole program.
claim never uses puzzle_sheet.draw except [draw]
claim never uses guided_sheet.draw except [draw]
claim never uses key_sheet.draw except [draw]
claim never uses guided_key.draw except [draw]

fn draw(command: Command) -> Text {
  claim if fails { command.may_be_refused() }

  // Each page is one that the command calls for, and shows its own number's puzzle.
  claim before puzzle_sheet.draw(number, tracks, _) {
    command.may_draw_sheet(number, is_guided: false)
      and identical(tracks, puzzle.make(number).tracks)
  }

  claim before guided_sheet.draw(number, tracks, markings, _) {
    command.may_draw_sheet(number, is_guided: true)
      and identical(tracks, puzzle.make(number).tracks)
      and own_guided(number) is some(own)
      and identical(markings, own.markings)
  }

  claim before key_sheet.draw(solved, _) {
    command.may_draw_key(solved.number, is_guided: false)
      and identical(solved, puzzle.make(solved.number))
  }

  claim before guided_key.draw(marked, _) {
    command.may_draw_key(marked.solved.number, is_guided: true)
      and own_guided(marked.solved.number) is some(own)
      and identical(marked, own)
  }

  // A set and its answers are drawn from the same puzzles. The set has the example that was asked
  // for, and otherwise none.
  claim before set_file.sheets(start, entries, example) {
    command is :set(given, set)
      and (given is none or given == start)
      and identical(entries, puzzle_set.choose(start, set.each)[..])
      and example?.solved.number == set.example
  }

  claim before set_file.answers(start, entries) {
    command is :answers(given, set)
      and given == start
      and identical(entries, puzzle_set.choose(start, set.each)[..])
  }

  match command {
    :puzzle(given, page) if page.guided => {
      marked = if given is some(number) { with_spots(number) } else { random_with_spots() }
      guided_sheet.draw(marked.solved.number, marked.solved.tracks, marked.markings).xml()
    }
    :puzzle(given, _) => {
      number = given else random_number()
      puzzle_sheet.draw(number, puzzle.make(number).tracks).xml()
    }
    :key(number, page) if page.guided => guided_key.draw(with_spots(number)).xml()
    :key(number, _) => key_sheet.draw(puzzle.make(number)).xml()
    :set(given, set) => {
      example: Guided? = if set.example is some(number) { with_spots(number) } else { none }
      (start, entries) = choose_set(given, set)
      set_file.sheets(start, entries, example).into_text()
    }
    :answers(start, set) => set_file.answers(start, puzzle_set.choose(start, set.each)).into_text()
  }
}

// A command is only refused over a number that the user gave.
spec fn Command.may_be_refused(self) -> Bool {
  match self {
    :puzzle(some(number), page) | :key(number, page) => page.guided and own_guided(number) is none
    :set(given, set) =>
      set.example is some(number) and (own_guided(number) is none or given is not none)
    else => false
  }
}

// The club is never asked to solve the puzzle whose key it's given as an example.
spec fn Command.may_draw_sheet(self, number: Number, is_guided: Bool) -> Bool {
  match self {
    :puzzle(given, page) => page.guided == is_guided and (given is none or given == number)
    :set(_, set) => set.example != number
    :key(..) | :answers(..) => false
  }
}

// The only key that the club gets is the guided one that was asked for as an example.
spec fn Command.may_draw_key(self, number: Number, is_guided: Bool) -> Bool {
  match self {
    :key(given, page) => page.guided == is_guided and given == number
    :set(_, set) => is_guided and set.example == number
    :answers(..) => true
    :puzzle(..) => false
  }
}

// Returns a set's number and its puzzles. The example can't be one of them, since it would give
// that sheet's answer away. Nor can it push one out, since `answers` isn't told of it.
fn choose_set(given: Number?, set: SetOptions) -> (Number, List<Entry>) {
  claim if succeeds { identical(result.1, puzzle_set.choose(result.0, set.each)) }

  // Only a set that was asked for by number is refused, and only for having the example in it.
  claim if fails {
    given is some(start)
      and set.example is some(number)
      and any entry in puzzle_set.choose(start, set.each) { entry.solved().number == number }
  }

  loop {
    start = given else random_number()
    entries = puzzle_set.choose(start, set.each)
    if set.example is some(number) and puzzle_set.includes(entries, number) {
      if given is none { continue }
      fail ExampleInSet { number, start, next: next_with_spots(number, skipping: entries) }
    }

    return (start, entries)
  }
}

// Returns none if the number has no spots.
fn make_guided(number: Number) -> Guided? { guided.make(puzzle.make(number)) }

fn with_spots(number: Number) -> Guided {
  make_guided(number) else fail NoSpots { number, next: next_with_spots(number) }
}

fn random_with_spots() -> Guided {
  loop {
    if make_guided(random_number()) is some(marked) { return marked }
  }
}

fn next_with_spots(number: Number, skipping: [Entry] = []) -> Number {
  var next = puzzle.next_number(number)
  while puzzle_set.includes(skipping, next) or make_guided(next) is none {
    next = puzzle.next_number(next)
  }

  next
}

fn random_number() -> Number { 1 + Random.below(largest_random_number) }
