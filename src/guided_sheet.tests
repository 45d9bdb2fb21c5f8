import ./beginner
import ./club
import ./geometry { distance, distance_to_trail }
import ./paper { Page }
import ./samples { guided_pages }

test "guided puzzle 7 has the trails of puzzle 7, eight spots and sixteen empty cells" {
  (sheet, plain) = (guided_pages(7).0, samples.plain_sheet(7))
  expect club.tracks_on(sheet) == club.tracks_on(plain)
  expect beginner.spots_on(sheet).map(spot => spot.name).join(" ") == "A1 A2 A3 A4 B1 B2 B3 B4"

  rows = beginner.table_on(sheet)
  expect rows.map(row => row.guess) == club.guesses
  expect rows.all(row => row.cells == ["", "", "", ""] and not row.is_ticked)
  expect rows.map(row => "{row.mark} {row.columns.join(" ")}")
    == ["square B1 B2 B3 B4", "ring B1 B2 B3 B4", "square A1 A2 A3 A4", "ring A1 A2 A3 A4"]
}

test "the guided sheet says how to take a reading" {
  prose = paper.prose_on(guided_pages(7).0)
  for phrase in [
    "the square for left to right, or the ring for right to left",
    "the first meeting with the other trail, in whole millimeters, to the middle of the paint",
    "Write “miss” if the ruler leaves the picture or passes 100 mm first.",
    "The bicycle is ________ mm long.",
  ] {
    expect prose.contains(phrase)
  }
}

// A number with no spots has no sheet to check. src/guided.tests counts those.
test "a guided sheet meets the rules for its spots, names, rows and rulers" (number: Number) {
  set_time_limit(120s)
  check_sheet(paper.print(samples.guided_sheet_source(number) else return))
}

test "the first guided sheets meet those rules" { check_sheet(guided_pages(each(0..12)).0) }

fn check_sheet(sheet: Page) {
  check_spots(sheet)
  check_names(sheet)
  check_rows(sheet)
  check_rulers(sheet)
}

fn check_spots(sheet: Page) {
  (tracks, spots) = (club.tracks_on(sheet), beginner.spots_on(sheet))
  expect spots.map(spot => spot.name).join(" ") == "A1 A2 A3 A4 B1 B2 B3 B4"
  for (letter, own, other) in [("A", tracks.a, tracks.b), ("B", tracks.b, tracks.a)] {
    var previous = 0
    for spot in spots.filter(spot => spot.name.starts_with(letter)) {
      at = own.find_where(dot => distance(dot, spot.at) < 0.002) else panic("a spot is adrift")
      expect at > previous
      previous = at

      expect distance(spot.square, club.ahead(own, at, "left to right", 6.0)) < 0.01
      expect distance(spot.ring, club.ahead(own, at, "right to left", 6.0)) < 0.01
      expect spots.all(each => each == spot or distance(each.at, spot.at) >= 15.0)
      expect distance_to_trail(spot.at, other) >= 3.0
      expect 8.0 <= spot.at.x <= 242.0 and 8.0 <= spot.at.y <= 108.0
    }
  }
}

fn check_names(sheet: Page) {
  (tracks, spots, names) =
    (club.tracks_on(sheet), beginner.spots_on(sheet), beginner.names_on(sheet))
  expect names.size == 8
  for dot in names.flat_map(name => geometry.dots_in(name.1)) {
    expect 0.0 < dot.x < 250.0 and 0.0 < dot.y < 116.0
    expect distance_to_trail(dot, tracks.a) > 0.65
    expect distance_to_trail(dot, tracks.b) > 0.65
    expect spots.all(spot => distance_to_trail(dot, [spot.ring, spot.square]) > 1.63)
    expect names.count(name => name.1.has(dot)) <= 1
  }
}

// Rule 7, against the answer that the club finds by measuring everywhere.
fn check_rows(sheet: Page) {
  (tracks, spots) = (club.tracks_on(sheet), beginner.spots_on(sheet))
  (answer, length) = club.only_solution(tracks)
  for row in beginner.fill_in(sheet) {
    lengths = row.lengths().sorted()
    expect row.is_ticked == (row.guess == answer)
    if row.guess == answer {
      expect lengths == [length, length, length, length]
      continue
    }

    expect lengths.size < 4 or lengths[3] - lengths[0] >= 10
    (front, places) = (tracks.front_and_rear(row.guess).0, row.spots(spots))
    for half in 0..=200 {
      expect places.any(spot => club.is_astray(spot.along(row.mark, F64(half) / 2.0), front, 5.0))
    }
  }
}

fn check_rulers(sheet: Page) {
  (tracks, spots) = (club.tracks_on(sheet), beginner.spots_on(sheet))
  marks = spots.flat_map(spot => [spot.ring, spot.at, spot.square])
  for row in beginner.table_on(sheet) {
    front = tracks.front_and_rear(row.guess).0
    for spot in row.spots(spots) {
      straight = spot.measure(row.mark, front)
      for fifths in -10..=10 {
        match (straight, spot.measure(row.mark, front, F64(fifths) / 5.0)) {
          (some(length), some(turned)) => expect turned.is_near(length, 3.0)
          (_, turned) => expect turned == straight
        }
      }

      reach = straight.map(length => length - 5.0) else 100.0
      tip = spot.along(row.mark, reach)
      expect distance_to_trail(tip, front) > 0.65
      expect front.all(dot => distance_to_trail(dot, [spot.at, tip]) > 0.65)
      if straight is some(length) {
        expect marks.all(mark => distance(mark, spot.along(row.mark, length)) > 1.63)
      }
    }
  }
}

// Returns a sheet's source without its number, or any of the positions in its picture.
fn fixed_part(number: Number) -> Text? {
  whole = (try samples.guided_sheet_source(number)).replace("Puzzle {number}", "Puzzle")
  (picture, some(rest)) = whole.cut_text("A bicycle from above") else panic("there's no diagram")
  parts = picture.split('"').list()
  var kept = ""
  for i, part in parts {
    is_position = i > 0 and "x y cx cy x1 y1 x2 y2 d points".words()
      .any(name => { parts[i - 1].ends_with(" {name}=") })

    if not is_position { kept.add(part) }
  }

  kept + rest
}

test "guided sheets differ only in where their trails and spots are" (number: Number) {
  set_time_limit(120s)
  part = fixed_part(number) else return
  expect fixed_part(0) == part
}
