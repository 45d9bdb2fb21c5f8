// Finds room in a guided picture for what's written there.
import math { tau }
import vectors { vec2 }
import ./evidence { Line }
import ./reading
import ./ride { Point }
import ./ruler { Choice, Letter, Ruler, Tracks }
import ./spots { Spots }
import ./trail { Trail }

// A guide reaches this far each way from its spot, and has a mark at each end.
pub const guide_reach = 6.0
const mark_radius = 1.7

// A name or a label fits in a disc of this radius that's slid a little to each side.
const text_radius = 2.2
const text_slide = 0.9

const arrowhead_length = 2.4
const arrowhead_radius = 0.9

// A label stays this far from each place where a reading ends.
const gap_to_end = 1.0

pub data Name { text: Text, center: Point }

// A miss has no label, so its `label_center` means nothing.
pub data Arrow { line: Line, label_center: Point }

// The key's arrows from the rear trail's spots, the way that the rider went and the other way.
pub data Arrows { right: List<Arrow>, reversed: List<Arrow> }

// Everything within `radius` of a straight line.
data Ink { from: Point, to: Point, radius: F64 }

fn ink_along(along: Ruler, from: F64, to: F64, radius: F64) -> Ink {
  Ink { from: along.mark(from), to: along.mark(to), radius }
}

fn all_guides(tracks: Tracks, chosen: Spots) -> List<Ruler> {
  chosen.guides(tracks, :a) + chosen.guides(tracks, :b)
}

fn guide_ink(guide: Ruler) -> Ink { ink_along(guide, -guide_reach, guide_reach, mark_radius) }

fn text_ink(center: Point) -> Ink {
  ink_along(Ruler { from: center, toward: vec2(1.0, 0.0) }, -text_slide, text_slide, text_radius)
}

fn text_discs(center: Point) -> [Point; 3] {
  [center - vec2(text_slide, 0.0), center, center + vec2(text_slide, 0.0)]
}

// Whether text that's centered here is inside the picture, and off all this ink.
fn has_room(center: Point, taken: [Ink]) -> Bool {
  text_discs(center).all(disc => {
    trail.distance_to_edge(disc) >= text_radius and taken.all(ink => {
      trail.distance_to_segment(disc, ink.from, ink.to) >= text_radius + ink.radius
    })
  })
}

fn is_off_paint(center: Point, painted: Trail) -> Bool {
  text_discs(center).all(disc => painted.distance_to(disc) >= text_radius + trail.paint_width / 2.0)
}

fn is_clear_of(center: Point, ends: [Point]) -> Bool {
  text = text_ink(center)
  ends.all(end => trail.distance_to_segment(end, text.from, text.to) >= text.radius + gap_to_end)
}

// Whether no dot or mark hides the paint at a place that a reading is measured to.
pub fn shows_meetings(tracks: Tracks, chosen: Spots) -> Bool {
  marks = all_guides(tracks, chosen).flat_map(guide => {
    [-guide_reach, 0.0, guide_reach].map(length => guide.mark(length))
  })

  rulers_ink(tracks, chosen)
    .all(line => { marks.all(mark => (line.to - mark).length() >= mark_radius) })
}

// Returns the lines that a pencil would leave along all sixteen rulers.
fn rulers_ink(tracks: Tracks, chosen: Spots) -> List<Ink> {
  ruler.choices.flat_map(choice => chosen.rulers(tracks, choice).map(along => {
    length = reading.length_to(along, tracks.trail(choice.front))
    ink_along(along, 0.0, min(length, F64(ruler.ruler_length)), arrowhead_radius)
  }))
}

// Returns none if some name has no room. The names keep off every choice's rulers, since making way
// for only the key's arrows would show which trail is the rear wheel's.
pub fn names(tracks: Tracks, chosen: Spots) -> List<Name>? {
  var taken = all_guides(tracks, chosen).map(guide_ink) + rulers_ink(tracks, chosen)
  var placed = List<Name>()
  for letter in Letter.all {
    for index, guide in chosen.guides(tracks, letter) {
      center = try places_around(guide).first_where(place => {
        has_room(place, taken) and is_off_paint(place, tracks.a) and is_off_paint(place, tracks.b)
      })

      taken.push(text_ink(center))
      placed.push(Name { text: spots.name(letter, index), center })
    }
  }

  placed
}

// The nearest come first. They're all less than halfway to any other spot.
fn places_around(guide: Ruler) -> List<Point> {
  [4.2, 5.0, 5.8, 6.6].flat_map(radius => List.filled_by(24, step => {
    angle = tau * F64(step) / 24.0
    guide.from + guide.toward.rotate(vec2(angle.cos(), angle.sin())) * radius
  }))
}

// Returns none if some label has no room.
pub fn arrows(tracks: Tracks, chosen: Spots, placed: [Name], answer: Choice) -> Arrows? {
  (right, reversed) = (lines(tracks, chosen, answer), lines(tracks, chosen, answer.reversed()))
  drawn = right + reversed
  var taken = sheet_ink(tracks, chosen, placed)
  Arrows {
    right: try label_all(right, drawn, tracks, answer.front, edit taken),
    reversed: try label_all(reversed, drawn, tracks, answer.front, edit taken),
  }
}

// Returns what the sheet already has in its picture, besides the paint.
fn sheet_ink(tracks: Tracks, chosen: Spots, placed: [Name]) -> List<Ink> {
  all_guides(tracks, chosen).map(guide_ink) + placed.map(name => text_ink(name.center))
}

fn lines(tracks: Tracks, chosen: Spots, choice: Choice) -> List<Line> {
  chosen.rulers(tracks, choice).map(along => line_along(along, tracks.trail(choice.front)))
}

fn line_along(along: Ruler, front: Trail) -> Line {
  if reading.of(along, front) is some(whole) {
    return Line { ruler: along, length: reading.length_to(along, front), reading: whole }
  }

  var length = evidence.missing_length
  while trail.distance_to_edge(along.mark(length)) < arrowhead_radius { length -= 1.0 }
  Line { ruler: along, length, reading: none }
}

fn label_all(
  wanted: [Line],
  drawn: [Line],
  tracks: Tracks,
  front: Letter,
  edit taken: List<Ink>,
) -> List<Arrow>? {
  var labeled = List<Arrow>()
  for line in wanted {
    if line.reading is none {
      labeled.push(Arrow { line, label_center: line.end() })
      continue
    }

    places = label_places(line, tracks.trail(front.other()))
    label_center = try first_with_room(places, line, drawn, tracks.trail(front), taken)
    taken.push(text_ink(label_center))
    labeled.push(Arrow { line, label_center })
  }

  labeled
}

// A label keeps off every arrow but its own, and off the trail that the arrows point to.
fn first_with_room(
  places: [Point],
  line: Line,
  drawn: [Line],
  front: Trail,
  taken: [Ink],
) -> Point? {
  arrow_ink = drawn.map(other => {
    start = if other == line { other.length - arrowhead_length } else { 0.0 }
    ink_along(other.ruler, start, other.length, arrowhead_radius)
  })

  places.first_where(place => {
    has_room(place, taken) and has_room(place, arrow_ink) and is_off_paint(place, front)
  })
}

// Places on the arrow come first. A short arrow has no room beyond its guide, so they're followed
// by places beside it, where there's no need to cover the rear trail.
fn label_places(line: Line, rear: Trail) -> List<Point> {
  places_along(line, [0.0])
    + places_along(line, [4.0, -4.0, 5.0, -5.0]).filter(place => is_off_paint(place, rear))
}

// For each offset to the side of the arrow, returns places from its middle outward.
fn places_along(line: Line, offsets: [F64]) -> List<Point> {
  middle = line.ruler.mark((line.length - arrowhead_length / 2.0) / 2.0)
  on_arrow = List
    .filled_by(40, step => line.ruler.mark(line.length * F64(step + 1) / 40.0))
    .sorted_by(place => (place - middle).length())

  offsets.flat_map(
    offset => on_arrow.map(place => place + line.ruler.toward.perpendicular() * offset)
  )
}

// Moves each label that's too near a place where a reading ends. The spots can't be discarded for
// that, since their number would get others. So a label that has no better room stays.
pub fn keep_off_ends(
  labeled: Arrows,
  tracks: Tracks,
  chosen: Spots,
  placed: [Name],
  front: Letter,
) -> Arrows {
  ends = ruler.choices
    .flat_map(choice => lines(tracks, chosen, choice))
    .filter(line => line.reading is not none)
    .map(line => line.end())

  var all = labeled.right + labeled.reversed
  drawn = all.map(arrow => arrow.line)
  for i, line in drawn {
    if line.reading is none or is_clear_of(all[i].label_center, ends) { continue }

    other_labels = all
      .filter(other => other.line != line and other.line.reading is not none)
      .map(other => text_ink(other.label_center))

    taken = sheet_ink(tracks, chosen, placed) + other_labels
    places = places_to_move_to(line, drawn, tracks.trail(front.other()))
      .filter(place => is_clear_of(place, ends))

    if first_with_room(places, line, drawn, tracks.trail(front), taken) is some(place) {
      all[i].label_center = place
    }
  }

  reversed = all.split_off(labeled.right.size)
  Arrows { right: all, reversed }
}

// The usual places are followed by every quarter millimeter out to 5 mm from the arrow. None is
// nearer to another arrow, whose label it would seem to be.
fn places_to_move_to(line: Line, drawn: [Line], rear: Trail) -> List<Point> {
  offsets = List.filled_by(20, i => F64(i + 1) / 4.0).flat_map(offset => [offset, -offset])
  (label_places(line, rear) + places_along(line, offsets)).filter(place => {
    drawn.min_by(each => trail.distance_to_segment(place, each.ruler.from, each.end())) == line
  })
}
