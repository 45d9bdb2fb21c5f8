// Reads a guided page as a beginner would, by where things are and what shape they have.
import ./club { Guess }
import ./geometry { Area, Dot, distance, middle_of }
import ./paper { Mark, Page, Words }

// A dot, and the marks at the ends of its guide. They're measured from the picture's corner.
pub data Spot { name: Text, at: Dot, square: Dot, ring: Dot }

pub data Row { guess: Guess, mark: Text, columns: List<Text>, cells: List<Text>, is_ticked: Bool }

// Returns what kind of end mark this is, if any, and where.
fn end_mark(mark: Mark) -> (Text, Dot)? {
  if mark.fill != "#ffffff" or mark.stroke == "none" { return none }
  match mark.shape {
    :box(area) if area.width == area.height => ("square", middle_of(area))
    :disc(center, _) => ("ring", center)
    else => none
  }
}

fn is_name(text: Str) -> Bool { text.bytes is ['A' | 'B', '1'..='4'] }

// Returns each name in the picture, with the room that it takes in a wide, bold font.
pub fn names_on(page: Page) -> List<(Text, Area)> {
  picture = club.pictures_on(page)[0]
  page.marks.filter_map(mark => {
    :words(text, foot, size) = mark.shape else return none
    if not is_name(text) or not picture.area.has(foot) { return none }

    (width, height) = (1.5 * size, 0.75 * size)
    corner = picture.locate(Dot { x: foot.x - width / 2.0, y: foot.y - height })
    (text, Area { corner, width, height })
  })
}

// A spot is a solid dot in the middle of a line, and has the name that's nearest. They're sorted by
// name.
pub fn spots_on(page: Page) -> List<Spot> {
  (picture, names) = (club.pictures_on(page)[0], names_on(page))
  marks = page.marks.filter_map(end_mark)
  solid = page.marks.filter(mark => end_mark(mark) is none)
  spots = page.marks.filter_map(line => {
    :line(from, to) = line.shape else return none
    middle = Dot { x: (from.x + to.x) / 2.0, y: (from.y + to.y) / 2.0 }
    if not solid.any(dot => dot.shape is :disc(at, _) and distance(at, middle) < 0.002) {
      return none
    }

    ends = ["square", "ring"].map(kind => {
      end = [from, to].first_where(end => {
        marks.any(mark => mark.0 == kind and distance(mark.1, end) < 0.002)
      })

      picture.locate(end else panic("a guide has no {kind}"))
    })

    at = picture.locate(middle)
    name = names.min_by(each => distance(middle_of(each.1), at)) else panic("no spot has a name")
    Spot { name: name.0, at, square: ends[0], ring: ends[1] }
  })

  spots.sorted_by(spot => spot.name)
}

// Returns the table's rows, from the top.
pub fn table_on(page: Page) -> List<Row> {
  headings = paper.words_on(page).filter(words => words.text.starts_with("in front, "))
  headings.sorted_by(heading => heading.at.y).map(heading => row_beside(page, heading))
}

fn row_beside(page: Page, heading: Words) -> Row {
  strip = Area { corner: Dot { ..heading.at, y: heading.at.y - 3.0 }, width: 120.0, height: 3.0 }
  boxes = page.marks.filter_map(mark => {
    :box(area) = mark.shape else return none
    if mark.fill == "none" and strip.has(middle_of(area)) { area } else { none }
  })

  expect boxes.size == 5 and boxes.map(box => box.corner.x).is_sorted()
  [mark] = page.marks.filter_map(end_mark).filter(each => strip.has(each.1)) else {
    panic("a row has one mark")
  }

  badge = club.badges_on(page).first_where(each => distance(each.center, heading.at) < 5.0)
  words = paper.words_on(page)
  Row {
    guess: Guess {
      front: badge?.letter else panic("a row has no letter"),
      direction: heading.text.trim_prefix("in front, "),
    },
    mark: mark.0,
    columns: boxes[..4].map(cell => name_above(cell, words)),
    cells: boxes[..4].map(
      cell => words.filter(each => cell.has(each.at)).map(each => each.text).join(" ")
    ),
    is_ticked: page.marks.any(tick => {
      tick.shape is :polygon(corners) and corners.any(corner => boxes[4].has(corner))
    }),
  }
}

fn name_above(cell: Area, words: [Words]) -> Text {
  above = words.filter(each => {
    is_name(each.text) and each.at.y < cell.corner.y and each.at.x.is_near(middle_of(cell).x, 1.0)
  })

  above.max_by(each => each.at.y)?.text else panic("a column has no name")
}

// Returns the place this far from the spot, on a ruler that's laid through one of its marks, and
// then turned.
pub fn Spot.along(self, mark: Str, length: F64, degrees: F64 = 0.0) -> Dot {
  (back, ahead) = if mark == "square" { (@ring, @square) } else { (@square, @ring) }
  angle = (ahead.y - back.y).atan2(ahead.x - back.x) + degrees.to_radians()
  Dot { x: @at.x + angle.cos() * length, y: @at.y + angle.sin() * length }
}

// Returns how far that ruler runs before it meets the trail, or none for a miss.
pub fn Spot.measure(self, mark: Str, trail: [Dot], degrees: F64 = 0.0) -> F64? {
  var short = 0.0, long = 100.0
  if geometry.crossings(@at, @along(mark, long, degrees), trail) == 0 { return none }

  while long - short > 0.001 {
    length = (short + long) / 2.0
    if geometry.crossings(@at, @along(mark, length, degrees), trail) == 0 {
      short = length
    } else {
      long = length
    }
  }

  long
}

pub fn Row.spots(self, all: [Spot]) -> List<Spot> {
  @columns.map(name => all.first_where(spot => spot.name == name) else panic("there's no {name}"))
}

pub fn Row.lengths(self) -> List<Int> { @cells.filter_map(cell => cell.to_int()) }

// Follows the sheet's instructions, and returns the table as it's handed in.
pub fn fill_in(sheet: Page) -> List<Row> {
  (tracks, spots) = (club.tracks_on(sheet), spots_on(sheet))
  table_on(sheet).map(row => {
    cells: List<Text> = row.spots(spots).map(spot => {
      length = spot.measure(row.mark, tracks.front_and_rear(row.guess).0) else return "miss"
      length.to_fixed(0)
    })

    Row { ..row, is_ticked: cells.all(cell => cell == cells[0] and cell != "miss"), cells }
  })
}
