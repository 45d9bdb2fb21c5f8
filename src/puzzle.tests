test "a number always gives the same puzzle" (number: Number) {
  (first, second) = (make(number), make(number))
  expect first.tracks.a.points == second.tracks.a.points
  expect first.tracks.b.points == second.tracks.b.points
  expect first.answer == second.answer
}

test "the four answers are about equally common, and no ride comes twice" {
  set_time_limit(120s)
  var counts = Map<Choice, Int>(), starts = Set<u64>()
  for number in 0..120 {
    puzzle = make(number)
    counts.increment(puzzle.answer)
    starts.add(puzzle.tracks.a.points[0].y.bits())
  }

  expect counts.size == 4 and counts.all((_, count) => 18 <= count <= 42)
  expect starts.size == 120
}
