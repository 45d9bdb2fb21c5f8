// These tests hold the two printed pages against each other, with the club's own ruler.
import ./club { Guess }
import ./geometry { Dot, distance, distance_to_trail }
import ./key_reader { Arrow, Panel }
import ./paper
import ./samples { plain_pages }

test "the club finds the key's answer, and the other three fail by 5 mm" (number: puzzle.Number) {
  set_time_limit(120s)
  (sheet, key) = plain_pages(number)
  tracks = club.tracks_on(sheet)
  (answer, length) = club.only_solution(tracks)
  rear = if answer.front == "A" { "B" } else { "A" }
  words = paper.texts_on(key)
  expect words[..3] == [
    "{answer.front} was in front, riding {answer.direction}",
    "Each dot is the rear wheel on trail {rear}. Ahead of it, trail {answer.front} is always {length} mm away, which is the bicycle’s length. Behind it, the lengths disagree.",
    "Key to puzzle {number}",
  ]

  // These lengths fall between the whole millimeters that the program tries.
  for guess in club.guesses.filter(guess => guess != answer) {
    for whole in 0..100 { expect club.strays(tracks, guess, F64(whole) + 0.5, 5.0) }
  }
}

test "a puzzle whose trails run together has its answer" {
  (number, front, length) = each((5096, "B", 26), (600, "A", 25))
  right = key_reader.panels_on(plain_pages(number).1)[0]
  expect right.guess == Guess { front, direction: "left to right" } and labels(right)[0] == length
}

test "each of the key's three pictures has the puzzle's trails" (number: puzzle.Number) {
  set_time_limit(120s)
  (sheet, key) = plain_pages(number)
  (tracks, pictures) = (club.tracks_on(sheet), club.pictures_on(key))
  expect pictures.size == 3
  for picture in pictures {
    shown = club.tracks_in(key, picture)
    for (trail, original) in [(shown.a, tracks.a), (shown.b, tracks.b)] {
      expect trail.size == original.size
      for i, dot in trail { expect distance(dot, original[i]) < 1e-9 }
    }
  }
}

test "every arrow in the key is a ruler laid for its heading, and reads true" (
  number: puzzle.Number,
) {
  set_time_limit(120s)
  check_arrows(number)
}

test "an arrow that grazes the trail on its way still reads true" {
  check_arrows(each(148, 500_657))
}

fn check_arrows(number: puzzle.Number) {
  (sheet, key) = plain_pages(number)
  (tracks, panels) = (club.tracks_on(sheet), key_reader.panels_on(key))
  expect panels.sum(panel => panel.arrows.size) == key.marks.count(mark => mark.shape is :line(..))
  for panel in panels {
    (front, rear) = tracks.front_and_rear(panel.guess)
    for arrow in panel.arrows {
      (at, reach) = (start_of(arrow, rear), distance(arrow.from, arrow.to))
      expect distance(club.ahead(rear, at, panel.guess.direction, reach), arrow.to) < 0.1
      if arrow.label is some(label) {
        expect distance_to_trail(arrow.to, front) < 0.01
        expect reach.is_near(F64(label), 0.502)
        expect not cuts_across(arrow, reach - 0.1, front)
      } else {
        expect distance_to_trail(arrow.to, front) >= 2.99
        expect not cuts_across(arrow, 300.0, front)
      }
    }
  }
}

// The file has three decimal places, which can tip a line that only grazes a trail over it. So a
// crossing counts only if it's still there when the arrow's tip is moved by that rounding.
fn cuts_across(arrow: Arrow, length: F64, trail: [Dot]) -> Bool {
  [(0.002, 0.0), (-0.002, 0.0), (0.0, 0.002), (0.0, -0.002)].all(((x, y)) => {
    moved = Arrow { ..arrow, to: Dot { x: arrow.to.x + x, y: arrow.to.y + y } }
    geometry.crossings(arrow.from, along(moved, length), trail) > 0
  })
}

// Returns which of the rear trail's points the arrow starts at.
fn start_of(arrow: Arrow, rear: [Dot]) -> Int {
  at = rear.find_where(dot => distance(dot, arrow.from) < 1e-9)
  at else panic("an arrow doesn't start on the rear trail")
}

// Returns the place this far from the arrow's dot, the way that it points.
fn along(arrow: Arrow, length: F64) -> Dot {
  share = length / distance(arrow.from, arrow.to)
  Dot {
    x: arrow.from.x + (arrow.to.x - arrow.from.x) * share,
    y: arrow.from.y + (arrow.to.y - arrow.from.y) * share,
  }
}

// Returns the arrows along which a ruler meets the other trail's paint where the key says that it
// doesn't: anywhere for a dashed one, and more than 5 mm short of the tip for any other.
fn arrows_on_paint(number: puzzle.Number) -> List<Arrow> {
  (sheet, key) = plain_pages(number)
  paint = sheet.marks.first_where(mark => mark.shape is :curve(_)) else panic("there's no trail")
  tracks = club.tracks_on(sheet)
  key_reader.panels_on(key).flat_map(panel => {
    front = tracks.front_and_rear(panel.guess).0
    panel.arrows.filter(arrow => {
      reach = if arrow.label is none { 300.0 } else { distance(arrow.from, arrow.to) - 5.0 }
      meets_paint(arrow, reach, front, paint.stroke_width)
    })
  })
}

fn meets_paint(arrow: Arrow, reach: F64, trail: [Dot], paint_width: F64) -> Bool {
  var length = 0.0
  while length <= reach {
    gap = distance_to_trail(along(arrow, length), trail) - paint_width / 2.0
    if gap <= 0.0 { return true }
    length += max(gap, 0.05)
  }

  false
}

test "a dashed line that never meets a trail doesn't run over its paint" {
  expect arrows_on_paint(3396) == []
}

test "a ruler that's laid on an arrow doesn't meet the paint long before its number" {
  expect arrows_on_paint(each(1889, 3025, 500_657)) == []
}

test "no dashed line comes to the paint, however far it's followed" (number: puzzle.Number) {
  set_time_limit(120s)
  expect arrows_on_paint(number).all(arrow => arrow.label is not none)
}

// The numbers are fixed, because for about one ride in 500, no four arrows off the paint are found,
// and its puzzle can't be discarded. 148 is the first.
test "every arrow keeps off the paint until its end, in all but a rare key" {
  set_time_limit(120s)
  number = each(100..160)
  expect arrows_on_paint(number).size == if number == 148 { 2 } else { 0 }
}

fn labels(panel: Panel) -> List<Int> { panel.arrows.filter_map(arrow => arrow.label) }

fn spread(panel: Panel) -> Int { (labels(panel).max() else 0) - (labels(panel).min() else 0) }

test "a key keeps its four arrows where no four are off the paint" {
  panels = key_reader.panels_on(plain_pages(148).1)
  expect panels[..2].map(labels) == [[24, 24, 24, 24], [13, 52, 27, 13]]
}

test "the key passes only the club's answer, and its arrows bear out each finding" (
  number: puzzle.Number,
) {
  set_time_limit(120s)
  (sheet, key) = plain_pages(number)
  (tracks, panels) = (club.tracks_on(sheet), key_reader.panels_on(key))
  (answer, length) = club.only_solution(tracks)
  expect panels.size == 4 and club.guesses.all(guess => panels.any(panel => panel.guess == guess))

  (right, reversed) = (panels[0], panels[1])
  expect right.guess == answer and right.finding == "Passes: all equal"
  expect right.arrows.size >= 4 and right.arrows.all(arrow => arrow.label == length)
  expect reversed.guess.front == answer.front and reversed.finding == "Fails: unequal"
  expect reversed.arrows.map(arrow => arrow.from) == right.arrows.map(arrow => arrow.from)
  expect reversed.arrows.all(arrow => arrow.label is some(label) and label != length)

  for panel in panels[1..] {
    if panel.arrows.any(arrow => arrow.label is none) {
      expect panel.finding == "Fails: a dashed line never meets trail {panel.guess.front}"
    } else {
      expect panel.finding == "Fails: unequal" and spread(panel) >= 10
    }

    // The arrows that are shown are enough to rule out a bicycle of any length.
    front = tracks.front_and_rear(panel.guess).0
    for half in 0..=200 {
      expect panel.arrows.any(arrow => club.is_astray(along(arrow, F64(half) / 2.0), front, 5.0))
    }
  }
}

test "the key's bars repeat the large picture's numbers, to one scale" (number: puzzle.Number) {
  set_time_limit(120s)
  panels = key_reader.panels_on(plain_pages(number).1)
  scale = panels[0].bars[0].length / F64(labels(panels[0])[0])
  expect scale > 0.25
  for panel in panels[..2] {
    expect panel.bars.map(bar => bar.caption) == labels(panel).map(label => "{label} mm")
    for row, label in labels(panel) {
      expect panel.bars[row].length.is_near(F64(label) * scale, 0.01)
    }
  }
}
