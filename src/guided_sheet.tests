import ./beginner
import ./club
import ./key_reader
import ./paper { Page }

fn source(number: Number) -> Text? {
  made = try guided.make(puzzle.make(number))
  draw(number, made.solved.tracks, made.markings).xml()
}

fn printed(number: Number) -> Page {
  paper.print(source(number) else panic("puzzle {number} has no spots"))
}

test "guided puzzle 7 has the trails of puzzle 7, eight spots and sixteen empty cells" {
  (sheet, plain) = (printed(7), paper.print(puzzle_sheet.draw(7, puzzle.make(7).tracks).xml()))
  expect club.tracks_on(sheet) == club.tracks_on(plain)
  expect beginner.spots_on(sheet).map(spot => spot.name).join(" ") == "A1 A2 A3 A4 B1 B2 B3 B4"

  rows = beginner.table_on(sheet)
  expect rows.map(row => row.guess) == club.guesses
  expect rows.all(row => row.cells == ["", "", "", ""] and not row.is_ticked)
  expect rows.map(row => "{row.mark} {row.columns.join(" ")}")
    == ["square B1 B2 B3 B4", "ring B1 B2 B3 B4", "square A1 A2 A3 A4", "ring A1 A2 A3 A4"]
}

test "the guided sheet says how to take a reading" {
  prose = key_reader.words_on(printed(7)).map(each => each.text).join(" ")
  for phrase in [
    "the square for left to right, or the ring for right to left",
    "the first meeting with the other trail, in whole millimeters, to the middle of the paint",
    "Write “miss” if the ruler leaves the picture or passes 100 mm first.",
    "The bicycle is ________ mm long.",
  ] {
    expect prose.contains(phrase)
  }
}
