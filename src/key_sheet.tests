// These tests hold the two finished pages against each other, with the club's own ruler.
import ./club { Guess }
import ./paper { Dot }
import ./puzzle_sheet

// Returns the puzzle's page and the key's.
fn pages(number: puzzle.Number) -> (Text, Text) {
  made = puzzle.make(number)
  (puzzle_sheet.draw(number, made.tracks).xml(), draw(made).xml())
}

fn only_solution(tracks: club.Tracks) -> (Guess, Int) {
  solutions = club.solve(tracks)
  expect solutions.size == 1
  solutions[0]
}

test "the club finds the key's answer, and the other three fail by 5 mm" (number: puzzle.Number) {
  set_time_limit(120s)
  (sheet, key) = pages(number)
  tracks = club.tracks_on(paper.print(sheet))
  (answer, length) = only_solution(tracks)
  expect key.contains(">{answer.front} was in front, riding {answer.direction}<")
  expect key.contains("trail {answer.front} is always {length} mm away")

  // These lengths fall between the whole millimeters that the program tries.
  for guess in club.guesses.filter(guess => guess != answer) {
    for whole in 0..100 { expect club.strays(tracks, guess, F64(whole) + 0.5, 5.0) }
  }
}

test "the key's lines are tangents, and are as long as their labels say" (number: puzzle.Number) {
  set_time_limit(120s)
  (sheet, key) = pages(number)
  tracks = club.tracks_on(paper.print(sheet))
  (answer, length) = only_solution(tracks)
  (front, rear) = if answer.front == "A" { (tracks.a, tracks.b) } else { (tracks.b, tracks.a) }
  (right, reversed) = (club.lines_on(key, "right"), club.lines_on(key, "reversed"))

  for (lines, sign) in [(right, 1.0), (reversed, -1.0)] {
    for line in lines {
      at = rear.find_where(dot => paper.distance(dot, line.from) < 1e-9)
        else panic("a line doesn't start on the rear trail")
      step = club.heading(rear, at, answer.direction)
      reach = paper.distance(line.from, line.to)
      end = Dot { x: line.from.x + sign * step.x * reach, y: line.from.y + sign * step.y * reach }
      expect paper.distance(end, line.to) < 0.1
      expect club.distance_to_trail(line.to, front) < 0.01
      expect reach.is_near(F64(line.label), 0.502)
    }
  }

  expect right.size >= 4 and right.all(line => line.label == length)
  expect reversed.map(line => line.from) == right.map(line => line.from)
  labels = reversed.map(line => line.label).sorted()
  expect labels[labels.size - 1] - labels[0] >= 10
}
