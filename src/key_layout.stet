// Lays a guided key's arrows, and finds a place for each one's label.
//
// Spots are discarded if a label has no place, so a change here can move a number's spots.
import ./evidence
import ./ink { Ink, arrowhead_half_width, arrowhead_length }
import ./ride { Point }
import ./ruler { Choice, Direction, Letter, Line, Ruler, Tracks }
import ./sheet_layout { Name }
import ./spots { Spots }
import ./trail { Trail }

// A miss's arrow stops at least this far inside the picture.
const gap_to_edge = 0.9

// An arrow from one of the rear trail's spots. A miss has no label.
pub data Arrow { line: Line, direction: Direction, label_center: Point? = none }

// What the arrows are drawn over: the paint, and the sheet's guides and names.
pub data Backdrop { front: read Trail, rear: read Trail, markings: List<Ink> }

pub fn Backdrop.new(tracks: Tracks, front: Letter, guides: [Ruler], names: [Name]) -> Backdrop {
  Backdrop {
    front: tracks.trail(front),
    rear: tracks.trail(front.other()),
    markings: guides.map(ink.of_guide) + names.map(name => ink.of_text(name.center)),
  }
}

// Returns the arrows the way that the rider went, and then the other way, with no labels yet.
pub fn lay_arrows(tracks: Tracks, chosen: Spots, answer: Choice) -> List<Arrow> {
  [answer, answer.reversed()].flat_map(choice => chosen.lines(tracks, choice).map(line => {
    Arrow { line: shorten_miss(line), direction: choice.direction }
  }))
}

fn shorten_miss(line: Line) -> Line {
  if line.reading is not none { return line }

  var length = evidence.missing_length
  while trail.distance_to_edge(line.ruler.mark(length)) < gap_to_edge { length -= 1.0 }
  Line { ..line, length }
}

// Returns none if some label has no room.
pub fn place_labels(take arrows: List<Arrow>, backdrop: Backdrop) -> List<Arrow>? {
  for i in 0..arrows.size {
    line = arrows[i].line
    if line.reading is none { continue }

    places = usual_places(line, backdrop.rear)
    arrows[i].label_center = try first_with_room(places, i, arrows, backdrop)
  }

  arrows
}

// Returns the first of the places that has room for the label of `arrows[own]`. A label may cover
// its own arrow's shaft and the rear trail, but nothing else.
pub fn first_with_room(places: [Point], own: Int, arrows: [Arrow], backdrop: Backdrop) -> Point? {
  var taken = copy backdrop.markings
  for i, arrow in arrows {
    line = arrow.line
    start = if i == own { line.length - arrowhead_length } else { 0.0 }
    taken.push(ink.along(line.ruler, start, line.length, arrowhead_half_width))
    if i != own and arrow.label_center is some(center) { taken.push(ink.of_text(center)) }
  }

  places.first_where(place => {
    ink.text_fits(place, taken) and ink.text_is_off_paint(place, backdrop.front)
  })
}

// Places on the arrow come first. A short arrow has no room beyond its guide, so they're followed
// by places beside it, where there's no need to cover the rear trail.
pub fn usual_places(line: Line, rear: Trail) -> List<Point> {
  beside = parallel_rows(line, [4.0, -4.0, 5.0, -5.0])
  parallel_rows(line, [0.0]) + beside.filter(place => ink.text_is_off_paint(place, rear))
}

// Returns a row of points for each offset to the side of the arrow, each from its middle outward.
pub fn parallel_rows(line: Line, offsets: [F64]) -> List<Point> {
  middle = line.ruler.mark((line.length - arrowhead_length / 2.0) / 2.0)
  on_arrow = List
    .filled_by(40, step => line.ruler.mark(line.length * F64(step + 1) / 40.0))
    .sorted_by(point => (point - middle).length())

  sideways = line.ruler.toward.perpendicular()
  offsets.flat_map(offset => on_arrow.map(point => point + sideways * offset))
}
