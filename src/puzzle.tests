test "a number always gives the same puzzle" (number: Number) {
  (first, second) = (make(number), make(number))
  expect first.tracks.a.points == second.tracks.a.points
  expect first.tracks.b.points == second.tracks.b.points
  expect first.answer == second.answer
}

test "the four answers are about equally common, and no ride comes twice" {
  set_time_limit(120s)
  var counts = Map<Choice, Int>(), starts = Set<u64>()
  for number in 0..120 {
    puzzle = make(number)
    counts.increment(puzzle.answer)
    starts.add(puzzle.tracks.a.points[0].y.bits())
  }

  expect counts.size == 4 and counts.all((_, count) => 18 <= count <= 42)
  expect starts.size == 120
}

// A change that moves these would give the wrong key for sheets that are already printed.
test "old numbers still give the same puzzles" {
  (number, answer, wheelbase, left_end_of_a) = each(
    (1, Choice { front: :b, direction: :leftward }, 28, "47.400"),
    (2, Choice { front: :a, direction: :leftward }, 27, "57.472"),
    (7, Choice { front: :b, direction: :rightward }, 29, "54.558"),
  )

  puzzle = make(number)
  expect puzzle.answer == answer and puzzle.wheelbase == wheelbase
  expect puzzle.tracks.a.points[0].y.to_fixed(3) == left_end_of_a
}

expect [next_number(0), next_number(Int.max_value())] == [1, 0]

// A small change to this moves too few numbers for the pinned ones to be sure of showing it.
expect loop_chance == 0.4
