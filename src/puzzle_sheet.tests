import ./club
import ./paper

// Returns what's left of a sheet without its trails, and without the digits that place their
// letters.
fn fixed_part(sheet: Str) -> List<Text> {
  sheet.lines().map(line => {
    kept = line.cut_text(" points=").0
    kept.split_in(ascii_set("0123456789.")).list().join("")
  })
}

test "sheets differ only in their trails" (number: Number) {
  (first, other) = (puzzle.make(0), puzzle.make(number))
  expect fixed_part(draw(0, first.tracks).text()) == fixed_part(draw(number, other.tracks).text())
}

test "both trails are written from edge to edge, left to right, in even steps" (number: Number) {
  sheet = draw(number, puzzle.make(number).tracks).xml()
  expect sheet.count("points=\"0,") == 2

  tracks = club.tracks_on(paper.print(sheet))
  for trail in [tracks.a, tracks.b] {
    expect trail[trail.size - 1].x == 250.0
    for i in 1..trail.size {
      expect paper.distance(trail[i - 1], trail[i]).is_near(1.0, 0.01)
    }
  }
}
