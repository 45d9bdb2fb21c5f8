// Reads a printed key as a person would, by where things are and what color they have.
import ./club { Guess, Picture }
import ./geometry { Area, Dot, distance }
import ./paper { Mark, Page, Words, words_on }

// It runs from a dot to an arrowhead, in a full-size picture's millimeters.
pub data Arrow { from: Dot, to: Dot, color: Text, label: Int? }

pub data Bar { length: F64, caption: Text }

// What the key shows under the heading for one choice. If it has no picture of its own, its arrows
// are those of its color in the large picture.
pub data Panel { guess: Guess, finding: Text, arrows: List<Arrow>, bars: List<Bar> }

fn guess_in(heading: Str) -> Guess? {
  club.guesses.first_where(guess => heading == "{guess.front} in front, {guess.direction}")
}

// Returns the panels from left to right.
pub fn panels_on(key: Page) -> List<Panel> {
  headings = words_on(key).filter(words => guess_in(words.text) is not none)
  lefts = headings.map(heading => heading.at.x).sorted() + [key.width]
  headings.sorted_by(heading => heading.at.x).map(heading => {
    right = lefts.first_where(x => x > heading.at.x) else panic("a heading is off the page")
    panel_under(key, heading, right)
  })
}

fn panel_under(key: Page, heading: Words, right: F64) -> Panel {
  column = Area { corner: heading.at, width: right - heading.at.x - 1.0, height: key.height }
  below = words_on(key).filter(words => column.has(words.at) and words.at.y > heading.at.y)
  finding = below.min_by(words => words.at.y) else panic("{heading.text} has no finding")

  bars = key.marks.filter_map(mark => {
    :box(area) = mark.shape else return none
    if mark.fill != finding.color or not column.has(area.corner) { return none }

    end = Dot { x: area.corner.x + area.width, y: area.corner.y + area.height / 2.0 }
    caption = below.first_where(words => distance(words.at, end) < 3.0)
    Bar { length: area.width, caption: caption?.text else panic("a bar has no caption") }
  })

  pictures = club.pictures_on(key)
  picture = pictures.first_where(picture => column.has(picture.area.corner)) else pictures[0]
  Panel {
    guess: guess_in(heading.text) else panic("{heading.text} isn't a heading"),
    finding: finding.text,
    arrows: arrows_in(key, picture).filter(arrow => arrow.color == finding.color),
    bars,
  }
}

// An arrow has a number on it, unless it's dashed.
fn arrows_in(key: Page, picture: Picture) -> List<Arrow> {
  numbers = words_on(key).filter(words => words.text.to_int() is not none)
  key.marks.filter_map(mark => {
    :line(from, to) = mark.shape else return none
    if not picture.area.has(from) { return none }

    expect key.marks.any(other => other.shape is :disc(center, _) and center == from)
    expect key.marks.any(other => is_arrowhead(other, from, to))

    // A number's place is at the foot of its digits, which is a little below the line.
    middle = Dot { x: (from.x + to.x) / 2.0, y: (from.y + to.y) / 2.0 + 1.0 }
    labels = numbers.filter(words => distance(words.at, middle) < 1.0)
    expect labels.size == if mark.is_dashed { 0 } else { 1 }
    Arrow {
      from: picture.locate(from),
      to: picture.locate(to),
      color: mark.stroke,
      label: if labels is [label] { label.text.to_int() } else { none },
    }
  })
}

// Whether this is a triangle that has its tip at `to`, and points away from `from`.
pub fn is_arrowhead(mark: Mark, from: Dot, to: Dot) -> Bool {
  mark.shape is :polygon(corners)
    and corners.size == 3
    and corners.count(corner => corner == to) == 1
    and corners.all(corner => distance(from, corner) <= distance(from, to))
}

// The area leaves out a label's round corners, which are only air. With its outline, the label is
// everything within `radius` of its spine.
pub data Label { text: Text, color: Text, area: Area, spine: List<Dot>, radius: F64 }

pub fn Label.gap_to(self, dot: Dot) -> F64 { geometry.distance_to_trail(dot, @spine) - @radius }

// Returns the labels in the large picture.
pub fn labels_on(key: Page) -> List<Label> {
  (picture, words) = (club.pictures_on(key)[0], words_on(key))
  key.marks.filter_map(mark => {
    :box(box) = mark.shape else return none
    if not picture.area.has(box.corner) or not 3.0 < box.width < 10.0 { return none }

    text = words.first_where(each => box.has(each.at))?.text else panic("a label is empty")
    corner = picture.locate(Dot { x: box.corner.x + 0.4, y: box.corner.y + 0.5 })
    area = Area { corner, width: box.width - 0.8, height: box.height - 1.0 }
    (middle, slide) = (geometry.middle_of(area), (box.width - box.height) / 2.0)
    spine = [-slide, slide].map(shift => Dot { ..middle, x: middle.x + shift })
    Label { text, color: mark.stroke, area, spine, radius: (box.height + mark.stroke_width) / 2.0 }
  })
}
