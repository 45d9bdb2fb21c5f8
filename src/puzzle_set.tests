import ./geometry { Dot }

// Returns the guided, plain and loop numbers.
fn numbers(start: Number, per_level: PerLevel) -> List<List<Int>> {
  entries = choose(start, per_level)
  expect entries.map(entry => entry.level())
    == Level.all.flat_map(level => List.filled(per_level, level))

  entries.chunks(per_level).map(level => level.map(entry => Int(entry.solved().number)))
}

test "set 7 skips puzzle 11, which is a third loop" {
  expect numbers(7, 2) == [[7, 8], [12, 13], [9, 10]]
}

test "set 0 has six of each" {
  expect numbers(0, 6) == [[1, 4, 5, 6, 7, 8], [12, 13, 14, 16, 17, 20], [0, 2, 3, 9, 10, 11]]
}

test "a puzzle with no spots joins the plain ones, while there's still room for guided ones" {
  expect numbers(679, 1) == [[680], [679], [683]]
}

test "a set goes on from the largest number to 0" {
  chosen = numbers(Int.max_value(), 2).flat_map(level => level)
  expect chosen.has(Int.max_value()) and chosen.has(0) and chosen.has(1)
  expect numbers(Int.max_value(), 1) == [[Int.max_value()], [1], [0]]
}

fn has_loop(solved: Puzzle) -> Bool {
  rear = solved.tracks.trail(solved.answer.front.other()).points.map(at => Dot { x: at.x, y: at.y })
  for i in 1..rear.size {
    if geometry.crossings(rear[i - 1], rear[i], rear[i + 1..]) > 0 { return true }
  }

  false
}

test "a set repeats no puzzle, and only its last ones have loops" (start: Number) {
  set_time_limit(300s)
  entries = choose(start, 1 + start % 2)
  expect Set.of(entries.map(entry => entry.solved().number)).size == entries.size
  for place, entry in entries {
    expect has_loop(entry.solved()) == (place >= entries.size / 3 * 2)
  }
}
