// These tests hold a printed guided key against its sheet, as a beginner would fill that in.
import ./beginner { Row, Spot }
import ./club { Guess }
import ./geometry { distance, distance_to_trail }
import ./key_reader { Label, labels_on }
import ./paper { Page }
import ./puzzle { Number }
import ./samples { guided_pages, try_guided_pages }

fn check_key(sheet: Page, key: Page) {
  (spots, rows) = (beginner.spots_on(sheet), beginner.fill_in(sheet))
  expect club.pictures_on(key).size == 1 and club.tracks_on(key) == club.tracks_on(sheet)
  expect beginner.spots_on(key) == spots and beginner.names_on(key) == beginner.names_on(sheet)
  expect beginner.table_on(key) == rows

  answer = rows.first_where(row => row.is_ticked) else panic("no row is ticked")
  shown = rows.filter(row => row.columns == answer.columns)
  expect key.marks.count(mark => mark.shape is :line(..)) == 16  // Eight are guides.
  expect labels_on(key).size == shown.sum(row => row.lengths().size)
  for row in shown {
    for column, spot in row.spots(spots) { check_arrow(key, row, spot, row.cells[column]) }
  }

  check_finding(key)
  areas = labels_on(key).map(label => label.area) + beginner.names_on(key).map(name => name.1)
  for dot in areas.flat_map(geometry.dots_in) { expect areas.count(area => area.has(dot)) <= 1 }
}

fn check_arrow(key: Page, row: Row, spot: Spot, cell: Str) {
  picture = club.pictures_on(key)[0]
  color = if row.is_ticked { "#14784a" } else { "#c2312d" }
  arrow = key.marks.first_where(mark => {
    mark.stroke == color
      and mark.shape is :line(start, _)
      and distance(picture.locate(start), spot.at) < 0.002
  }) else panic("{spot.name} has no arrow")

  :line(from, to) = arrow.shape else panic("an arrow is a line")
  (length, tip) = (distance(from, to), picture.locate(to))
  expect distance(spot.along(row.mark, length), tip) < 0.05 and picture.area.has(to)
  expect key.marks.any(mark => key_reader.is_arrowhead(mark, from, to))
  expect arrow.is_dashed == (cell == "miss")

  measured = spot.measure(row.mark, club.tracks_on(key).front_and_rear(row.guess).0) else return
  expect length.is_near(measured, 0.05)
  expect labels_on(key).any(label => {
    label.text == cell
      and label.color == color
      and distance_to_trail(geometry.middle_of(label.area), [spot.at, tip]) < 5.01
  })
}

// Holds what the key says of its red arrows against those arrows.
fn check_finding(key: Page) {
  red = labels_on(key).filter(label => label.color == "#c2312d")
  lengths = red.filter_map(label => label.text.to_int())
  finding = paper.texts_on(key)[1].cut_text("Behind it, ").1
  if lengths.any(short => lengths.any(long => long - short >= 10)) {
    expect finding == "the lengths disagree."
  } else {
    expect finding == "a ruler misses." and key.marks.any(mark => mark.is_dashed)
  }
}

// Returns the labels that are within 1 mm of where any of the table's sixteen rulers meets its
// trail.
fn labels_near_ends(key: Page) -> List<Label> {
  (tracks, spots) = (club.tracks_on(key), beginner.spots_on(key))
  ends = beginner.table_on(key).flat_map(row => row.spots(spots).filter_map(spot => {
    spot.along(row.mark, try spot.measure(row.mark, tracks.front_and_rear(row.guess).0))
  }))

  labels_on(key).filter(label => ends.any(end => label.gap_to(end) < 1.0))
}

// The table and the arrows.

test "guided keys 7 and 2 tick only their answers" {
  (number, front, direction, columns, length) =
    each((7, "B", "left to right", "A1 A2 A3 A4", 29), (2, "A", "right to left", "B1 B2 B3 B4", 27))

  (_, key) = guided_pages(number)
  [row] = beginner.table_on(key).filter(row => row.is_ticked) else panic("one row is ticked")
  expect row.guess == Guess { front, direction } and row.columns.join(" ") == columns
  expect row.lengths() == [length, length, length, length]

  words = paper.texts_on(key)
  expect words[0] == "{front} was in front, riding {direction}"
  expect words.has("Key to puzzle {number}") and words.has("The bicycle is {length} mm long.")
}

test "a guided key has its sheet's picture, the beginner's table and true arrows" (number: Number) {
  set_time_limit(120s)
  (sheet, key) = try_guided_pages(number) else return
  check_key(sheet, key)
}

test "the first guided keys have those too" {
  (sheet, key) = guided_pages(each(0..12))
  check_key(sheet, key)
}

test "a miss behind a rear spot is a dashed arrow" {
  (sheet, key) = guided_pages(each(39, 68))
  expect key.marks.any(mark => mark.is_dashed)
  check_key(sheet, key)
}

test "key 39 has a miss at B1, whose arrow has no label" {
  (_, key) = guided_pages(39)
  row = beginner.table_on(key)[1]
  expect row.guess == Guess { front: "A", direction: "right to left" }
  expect row.cells == ["miss", "17", "35", "8"]

  red = labels_on(key).filter(label => label.color == "#c2312d")
  expect red.map(label => label.text) == ["17", "35", "8"]
}

test "a 12 mm arrow with a ring at its middle isn't taken for a guide" {
  (sheet, key) = guided_pages(869)
  check_key(sheet, key)
}

// The labels.

// The numbers are fixed, because a rare label has no such room, and its spots can't be discarded.
test "every label is 1 mm clear of every place where a reading ends" {
  set_time_limit(120s)
  (sheet, key) = try_guided_pages(each(100..180)) else return
  expect labels_near_ends(key).map(label => label.text) == []
  check_key(sheet, key)
}

test "the place where B2 reads 82 mm in key 166 is clear" {
  (_, key) = guided_pages(166)
  row = beginner.table_on(key)[1]
  (spot, front) = (row.spots(beginner.spots_on(key))[1], club.tracks_on(key).a)
  expect (spot.name, row.mark, row.cells[1]) == ("B2", "ring", "82")

  length = spot.measure(row.mark, front) else panic("the ruler meets trail A")
  expect labels_on(key).all(label => label.gap_to(spot.along(row.mark, length)) >= 1.0)
}

// In the usual places, the label in 23458 has no room, and the others are nearer to another arrow.
test "a crowded label still moves clear, and is nearest to its own arrow" {
  (number, text) = each((23_458, "17"), (8321, "18"), (16_306, "8"), (26_649, "10"))
  (sheet, key) = guided_pages(number)
  expect labels_near_ends(key) == []
  check_key(sheet, key)

  picture = club.pictures_on(key)[0]
  arrows = key.marks.filter_map(mark => {
    :line(from, to) = mark.shape else return none
    if mark.stroke == "#23262d" { none } else { [picture.locate(from), picture.locate(to)] }
  })

  label = labels_on(key).first_where(each => each.text == text) else panic("there's no {text}")
  nearest = arrows.min_by(arrow => distance_to_trail(geometry.middle_of(label.area), arrow))
  expect nearest is some([from, to]) and distance(from, to).to_fixed(0) == text
}

test "a label with no such room stays where it was, and its number keeps its spots" {
  (sheet, key) = guided_pages(4401)
  [label] = labels_near_ends(key) else panic("one label has no room")
  middle = geometry.middle_of(label.area)
  expect (label.text, middle.x.to_fixed(3), middle.y.to_fixed(3)) == ("10", "106.133", "70.113")
  check_key(sheet, key)
}

// What a key says of its red arrows.

// Besides a miss, the red lengths are 4 mm apart in 251, and just 10 mm in 2386.
test "what a key says of its red arrows is true when one of them is a miss" {
  (sheet, key) = guided_pages(each(251, 2386, 241_342))
  check_key(sheet, key)
}

test "key 241342 says that a ruler misses, since its red lengths agree" {
  (_, key) = guided_pages(241_342)
  rows = beginner.table_on(key)
  expect rows.any(row => row.cells == ["miss", "12", "11", "12"])
  expect paper.texts_on(key)[1].ends_with("bicycle’s length. Behind it, a ruler misses.")
}
