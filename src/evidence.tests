import crc
import random
import vectors { vec2 }
import ./puzzle

test "a line reads the distance to the trail, unless that would be hard to see" {
  level = Trail.along([vec2(0.0, 60.0), vec2(250.0, 60.0)])
  from = vec2(50.0, 42.0)
  expect measure(Ruler { from, toward: vec2(0.8, 0.6) }, level)?.reading == 30
  expect measure(Ruler { from, toward: vec2(1.0, 0.0) }, level) is some(Line { reading: none, .. })

  // One meets the trail at 14 degrees, and the other runs just beside it.
  expect measure(Ruler { from: vec2(50.0, 50.0), toward: vec2(0.97, 0.243) }, level) is none
  expect measure(Ruler { from: vec2(50.0, 58.0), toward: vec2(1.0, 0.0) }, level) is none
}

test "every line lies along its choice's rear trail, and ends on the other" (
  number: puzzle.Number,
) {
  solved = puzzle.make(number)
  (answer, lines) = (solved.answer, solved.evidence)
  for (choice, drawn) in [
    (answer, lines.right),
    (answer.reversed(), lines.reversed),
    (answer.swapped(), lines.swapped),
    (answer.swapped().reversed(), lines.swapped_and_reversed),
  ] {
    for line in drawn {
      expect solved.tracks.rulers(choice).has(line.ruler)
      expect trail.distance_to_edge(line.end()) > 0.0
      miss = solved.tracks.trail(choice.front).distance_to(line.end())
      expect if line.reading is none { miss >= 3.0 } else { miss < 1e-6 }
    }
  }
}

test "no line in the wrong direction reads the bicycle's length" {
  solved = puzzle.make(each(1..=10))
  expect solved.evidence.reversed.all(line => line.reading != solved.wheelbase)
}

test "lines don't settle a puzzle if they're too few, or disagree with the answer" {
  solved = puzzle.make(1)
  lines = solved.evidence
  spoiled = each(
    Evidence { ..lines, right: copy lines.right[..3] },
    Evidence { ..lines, right: lines.right + lines.reversed },
    Evidence { ..lines, reversed: lines.right },
    Evidence { ..lines, swapped: [] },
    Evidence { ..lines, swapped_and_reversed: [] },
  )

  expect not spoiled.settles(solved.tracks, solved.answer, solved.wheelbase)
}

// Describes all that's decided about one ride, whether or not it would become a puzzle.
fn decisions(cropped: trail.Cropped, wheelbase: Int) -> Text {
  tracks = Tracks { a: cropped.front, b: cropped.rear }
  answer = Choice { front: :a, direction: :rightward }
  lines = gather(tracks, answer, wheelbase)
  var groups: List<List<Line>> = [
    lines.right,
    lines.reversed,
    lines.swapped,
    lines.swapped_and_reversed,
  ]
  for choice in [answer.reversed(), answer.swapped(), answer.swapped().reversed()] {
    for room in [large_picture, small_picture] {
      legible = legible_lines(tracks, choice, room)
      groups.push(choose(legible, room))
      groups.push(legible)
    }
  }

  places = groups.map(group => group.map(line => line.end().x.to_fixed(2)))
  "{tracks.has_only_answer(answer, wheelbase)} {lines.settles(tracks, answer, wheelbase)} {places}"
}

// The choice of lines decides which rides are discarded, and so which puzzle a number gives. A
// small change to it can spare every number in test/old_numbers.txt, and still move others. This
// notices far smaller ones, because it looks at every line that's considered. If it fails, sheets
// that are already printed are likely to lose their keys, so don't just update the checksum.
test "rides are judged as they were when sheets were first printed" {
  set_time_limit(120s)
  var rng = random.new(1), checksum: u32 = 0
  for _ in 0..300 {
    for route in [ride.Route.weave, :loop_once] {
      whole = ride.invent(edit rng, route) else continue
      cropped = trail.crop(whole) else continue
      checksum = crc.crc32(checksum, decisions(cropped, whole.wheelbase))
    }
  }

  expect checksum == 3023816260
}
