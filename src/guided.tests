import crc

// Rule 3. Each of these guesses looks only at where the spots are, so it should be right about half
// the time.
test "few numbers are refused, and the pattern of the spots doesn't point to the answer" {
  set_time_limit(300s)
  var marked_count = 0, wins = [0; 4]
  for number in 200..400 {
    marked = make(puzzle.make(number)) else continue
    (tracks, answer) = (marked.solved.tracks, marked.solved.answer)

    // These are measured from the middle of the picture, the way that the rider went.
    [front, rear] = [answer.front, answer.front.other()].map(letter => {
      guides = marked.markings.spots.guides(tracks, letter)
      guides.map(guide => (guide.from.x - 125.0) * answer.direction.sign).sorted()
    }) else panic("there are two trails")

    marked_count += 1
    for guess, is_right in [
      (front + rear).sum() > 0.0,
      max(front[3], rear[3]) > -min(front[0], rear[0]),
      front.sum() > rear.sum(),
      front[3] - front[0] > rear[3] - rear[0],
    ] {
      if is_right { wins[guess] += 1 }
    }
  }

  expect marked_count >= 196
  expect wins.all(count => 75 <= count <= 125)
}

// Rules 5 and 7. If this fails, a guided sheet that's already printed may get a key with other
// spots, and a set may get other puzzles. So don't just update the checksum.
test "numbers keep their spots" {
  set_time_limit(120s)
  var checksum: u32 = 0
  for number in 300..360 {
    checksum = crc.crc32(checksum, match make(puzzle.make(number)) {
      some(marked) => "{marked.markings.spots.a} {marked.markings.spots.b}"
      none => "refused"
    })
  }

  expect checksum == 4107715708
}
