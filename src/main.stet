// Reads the command line, and prints or saves the sheet that it asks for.
import cli
import io
import ./guided { Guided }
import ./guided_key
import ./guided_sheet
import ./key_sheet
import ./puzzle { Number }
import ./puzzle_set { Entry, PerLevel }
import ./puzzle_sheet
import ./set_file

// Makes bicycle track puzzles as SVG pages, and sets of them as HTML files.
data Options {
  command: Command,
  out: cli.File?,  // save to this file instead of printing
}

type Command =
  | puzzle(number: Number?, PageOptions)  // draw a puzzle, or a random one if there's no number
  | key(number: Number, PageOptions)  // draw the answer key to a puzzle
  | set(number: Number?, SetOptions)  // draw a graded set, or a random one if there's no number
  | answers(number: Number, AnswerOptions)  // list a set's answers, and draw its keys

data PageOptions {
  guided: Bool,  // mark eight spots to measure at, with a table for the readings
}

data SetOptions {
  each: PerLevel = 2,  // how many guided, plain and loop puzzles
  example: Number?,    // begin with the guided key to this puzzle, as a worked example
}

data AnswerOptions {
  each: PerLevel = 2,  // how many guided, plain and loop puzzles
}

SetOptions is cli.Cli { each as "--each K", example as "--example M" }
AnswerOptions is cli.Cli { each as "--each K" }
Options is cli.Cli { command as "COMMAND", out as "-o --out" }

// Any number gives a puzzle, but one that's chosen for the user is kept short enough to type.
const largest_random_number = 999_999

// A sheet has the trails of the number that's printed on it, and so does a key.
claim before puzzle_sheet.draw(number, tracks, _) { identical(tracks, puzzle.make(number).tracks) }
claim before key_sheet.draw(solved, _) { identical(solved, puzzle.make(solved.number)) }

// A guided sheet and its key have that number's spots too.
claim before guided_sheet.draw(number, tracks, markings, _) {
  identical(tracks, puzzle.make(number).tracks)
    and guided.make(puzzle.make(number)) is some(own)
    and identical(markings, own.markings)
}

claim before guided_key.draw(made, _) {
  guided.make(puzzle.make(made.solved.number)) is some(own) and identical(made, own)
}

type NoSpots { number: Number, next: Number }
type ExampleInSet { number: Number, start: Number, next: Number }

spec fn has_no_spots(number: Number) -> Bool { guided.make(puzzle.make(number)) is none }

fn with_spots(number: Number) -> Guided {
  guided.make(puzzle.make(number)) else fail NoSpots { number, next: next_with_spots(number) }
}

fn next_with_spots(number: Number, skipping: [Entry] = []) -> Number {
  var next = puzzle.next_number(number)
  while puzzle_set.includes(skipping, next) or guided.make(puzzle.make(next)) is none {
    next = puzzle.next_number(next)
  }

  next
}

fn random_number() -> Number { 1 + Random.below(largest_random_number) }

fn random_with_spots() -> Guided {
  loop {
    if guided.make(puzzle.make(random_number())) is some(made) { return made }
  }
}

// Returns a set's number and its puzzles. The example can't be one of them, since it would give
// that sheet's answer away. Nor can it push one out, since `answers` isn't told of it.
fn choose_set(given: Number?, set: SetOptions) -> (Number, List<Entry>) {
  claim if succeeds { identical(result.1, puzzle_set.choose(result.0, set.each)) }

  // Only a set that was asked for by number is refused, and only for having the example in it.
  claim if fails {
    given is some(start)
      and set.example is some(number)
      and any entry in puzzle_set.choose(start, set.each) { entry.solved().number == number }
  }

  loop {
    start = given else random_number()
    entries = puzzle_set.choose(start, set.each)
    if set.example is some(number) and puzzle_set.includes(entries, number) {
      if given is none { continue }
      fail ExampleInSet { number, start, next: next_with_spots(number, skipping: entries) }
    }

    return (start, entries)
  }
}

fn draw(command: Command) -> Text {
  // A command is only refused over a number that the user gave.
  claim if fails {
    match command {
      :puzzle(some(number), page) | :key(number, page) => page.guided and has_no_spots(number)
      :set(given, set) =>
        set.example is some(number) and (has_no_spots(number) or given is not none)
      else => false
    }
  }

  // Each command draws its own kind of page, for the number that was asked for.
  claim before puzzle_sheet.draw(number, _, _) {
    command is :set(..)
      or (command is :puzzle(given, page)
        and not page.guided
        and (given is none or given == number))
  }

  claim before key_sheet.draw(solved, _) {
    command is :answers(..)
      or (command is :key(number, page) and not page.guided and solved.number == number)
  }

  claim before guided_sheet.draw(number, _, _, _) {
    command is :set(..)
      or (command is :puzzle(given, page) and page.guided and (given is none or given == number))
  }

  claim before guided_key.draw(made, _) {
    command is :answers(..)
      or (command is :set(_, set) and set.example == made.solved.number)
      or (command is :key(number, page) and page.guided and made.solved.number == number)
  }

  // The club is never asked to solve the puzzle whose key it's given as an example.
  claim before puzzle_sheet.draw(number, _, _) {
    if command is :set(_, set) { set.example != number }
  }

  claim before guided_sheet.draw(number, _, _, _) {
    if command is :set(_, set) { set.example != number }
  }

  // A set's file is given the example that was asked for, and otherwise none.
  claim before set_file.sheets(_, _, example) {
    command is :set(_, set) and example?.solved.number == set.example
  }

  // A set and its answers are drawn from the same puzzles.
  claim before set_file.sheets(start, entries, _) {
    command is :set(given, set)
      and (given is none or given == start)
      and identical(entries, puzzle_set.choose(start, set.each)[..])
  }

  claim before set_file.answers(start, entries) {
    command is :answers(given, set)
      and given == start
      and identical(entries, puzzle_set.choose(start, set.each)[..])
  }

  match command {
    :puzzle(given, page) if page.guided => {
      made = if given is some(number) { with_spots(number) } else { random_with_spots() }
      guided_sheet.draw(made.solved.number, made.solved.tracks, made.markings).xml()
    }
    :puzzle(given, _) => {
      number = given else random_number()
      puzzle_sheet.draw(number, puzzle.make(number).tracks).xml()
    }
    :key(number, page) if page.guided => guided_key.draw(with_spots(number)).xml()
    :key(number, _) => key_sheet.draw(puzzle.make(number)).xml()
    :set(given, set) => {
      example: Guided? = if set.example is some(number) { with_spots(number) } else { none }
      (start, entries) = choose_set(given, set)
      set_file.sheets(start, entries, example).into_text()
    }
    :answers(start, set) => set_file.answers(start, puzzle_set.choose(start, set.each)).into_text()
  }
}

fn main() -> u8 {
  options = cli.read<Options>("which-way") catch e { return cli.report(e) }
  contents = draw(options.command) catch e {
    return match e {
      NoSpots { number, next } => io.report(
        1,
        "which-way: no spots were found for puzzle {number}. The next number that has some is {next}.",
      )
      ExampleInSet { number, start, next } => io.report(
        1,
        "which-way: puzzle {number} is in set {start}, so the example would give its answer away. The next number that would do is {next}.",
      )
    }
  }

  io.save_or_print(options.out?.path(), add => add(contents)) catch e {
    return io.report(1, "which-way: {e}")
  }

  0
}
