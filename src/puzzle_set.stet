// Chooses the puzzles for a club evening, from the easiest to the hardest.
import ./guided { Guided }
import ./puzzle { Number, Puzzle }

pub type PerLevel = Int where 1 <= it <= 6

pub table Level | text: Str {
  guided        | "guided"
  plain         | "plain"
  looped        | "loop"
}

pub type Entry = guided(Guided) | plain(Puzzle) | looped(Puzzle)

pub fn Entry.level(self) -> Level {
  match self {
    :guided(_) => :guided
    :plain(_) => :plain
    :looped(_) => :looped
  }
}

pub fn Entry.solved(self) -> read Puzzle {
  match self {
    :guided(marked) => marked.solved
    :plain(solved) | :looped(solved) => solved
  }
}

// A number's puzzle with its spots, or none if it has no spots. Only claims use this.
pub spec fn own_guided(number: Number) -> Guided? { guided.make(puzzle.make(number)) }

// Whether this is the puzzle that its number makes, with that puzzle's own spots if it's guided.
pub spec fn Entry.is_genuine(self) -> Bool {
  identical(@solved(), puzzle.make(@solved().number))
    and if self is :guided(marked) {
      own_guided(marked.solved.number) is some(own) and identical(own, marked)
    }
}

spec fn steps_between(start: Int, number: Int) -> Int {
  if number >= start { number - start } else { number - start + Int.max_value() + 1 }
}

pub fn choose(start: Number, per_level: PerLevel) -> List<Entry> uses nothing {
  claim every level: Level { result.count(entry => entry.level() == level) == per_level }
  claim every entry in result { entry.is_genuine() }

  // No puzzle comes twice.
  claim every number: Number { result.count(entry => entry.solved().number == number) <= 1 }

  var entries = List<Entry>(), steps: Number = 0
  while Level.all.any(level => has_room(entries, level, per_level)) {
    invariant every level: Level { entries.count(entry => entry.level() == level) <= per_level }
    invariant every entry in entries { entry.is_genuine() }
    invariant every number: Number {
      entries.count(entry => entry.solved().number == number)
        <= if steps_between(start, number) < steps { 1 } else { 0 }
    }

    solved = puzzle.make(puzzle.next_number(start, steps))
    if entry_for(solved, entries, per_level) is some(entry) { entries.push(entry) }
    steps += 1
  }

  entries.sorted_by(entry => Int(entry.level()))
}

pub fn includes(entries: [Entry], number: Number) -> Bool {
  entries.any(entry => entry.solved().number == number)
}

// Returns none if the puzzle is skipped.
fn entry_for(take solved: Puzzle, entries: [Entry], per_level: PerLevel) -> Entry? {
  if solved.tracks.trail(solved.answer.front.other()).crosses_itself() {
    if has_room(entries, :looped, per_level) { :looped(solved) } else { none }
  } else if has_room(entries, :guided, per_level) and guided.make(solved) is some(marked) {
    :guided(marked)
  } else if has_room(entries, :plain, per_level) {
    :plain(solved)
  } else {
    none
  }
}

fn has_room(entries: [Entry], level: Level, per_level: PerLevel) -> Bool {
  entries.count(entry => entry.level() == level) < per_level
}
