// Finds room in a guided picture for what's written there.
import math { tau }
import vectors { vec2 }
import ./reading
import ./ride { Point }
import ./ruler { Letter, Ruler, Tracks }
import ./spots { Spots }
import ./trail { Trail }

// A guide reaches this far each way from its spot, and has a mark at each end.
pub const guide_reach = 6.0
const mark_radius = 1.7

// A name fits in a disc of this radius that's slid a little to each side.
const text_radius = 2.2
const text_slide = 0.9

pub data Name { text: Text, center: Point }

// Everything within `radius` of a straight line.
data Ink { from: Point, to: Point, radius: F64 }

fn ink_along(along: Ruler, from: F64, to: F64, radius: F64) -> Ink {
  Ink { from: along.mark(from), to: along.mark(to), radius }
}

fn all_guides(tracks: Tracks, chosen: Spots) -> List<Ruler> {
  chosen.guides(tracks, :a) + chosen.guides(tracks, :b)
}

fn guide_ink(guide: Ruler) -> Ink { ink_along(guide, -guide_reach, guide_reach, mark_radius) }

fn text_ink(center: Point) -> Ink {
  ink_along(Ruler { from: center, toward: vec2(1.0, 0.0) }, -text_slide, text_slide, text_radius)
}

fn text_discs(center: Point) -> [Point; 3] {
  [center - vec2(text_slide, 0.0), center, center + vec2(text_slide, 0.0)]
}

// Whether text that's centered here is inside the picture, and off all this ink.
fn has_room(center: Point, taken: [Ink]) -> Bool {
  text_discs(center).all(disc => {
    trail.distance_to_edge(disc) >= text_radius and taken.all(ink => {
      trail.distance_to_segment(disc, ink.from, ink.to) >= text_radius + ink.radius
    })
  })
}

fn is_off_paint(center: Point, painted: Trail) -> Bool {
  text_discs(center).all(disc => painted.distance_to(disc) >= text_radius + trail.paint_width / 2.0)
}

// Whether no dot or mark hides the paint at a place that a reading is measured to.
pub fn shows_meetings(tracks: Tracks, chosen: Spots) -> Bool {
  marks = all_guides(tracks, chosen).flat_map(guide => {
    [-guide_reach, 0.0, guide_reach].map(length => guide.mark(length))
  })

  rulers_ink(tracks, chosen)
    .all(line => { marks.all(mark => (line.to - mark).length() >= mark_radius) })
}

// Returns the lines that a pencil would leave along all sixteen rulers.
fn rulers_ink(tracks: Tracks, chosen: Spots) -> List<Ink> {
  ruler.choices.flat_map(choice => chosen.rulers(tracks, choice).map(along => {
    length = reading.length_to(along, tracks.trail(choice.front))
    ink_along(along, 0.0, min(length, F64(ruler.ruler_length)), 0.9)
  }))
}

// Returns none if some name has no room. The names keep off every choice's rulers, since making way
// for only the key's arrows would show which trail is the rear wheel's.
pub fn names(tracks: Tracks, chosen: Spots) -> List<Name>? {
  var taken = all_guides(tracks, chosen).map(guide_ink) + rulers_ink(tracks, chosen)
  var placed = List<Name>()
  for letter in Letter.all {
    for index, guide in chosen.guides(tracks, letter) {
      center = try places_around(guide).first_where(place => {
        has_room(place, taken) and is_off_paint(place, tracks.a) and is_off_paint(place, tracks.b)
      })

      taken.push(text_ink(center))
      placed.push(Name { text: spots.name(letter, index), center })
    }
  }

  placed
}

// The nearest come first. They're all less than halfway to any other spot.
fn places_around(guide: Ruler) -> List<Point> {
  [4.2, 5.0, 5.8, 6.6].flat_map(radius => List.filled_by(24, step => {
    angle = tau * F64(step) / 24.0
    guide.from + guide.toward.rotate(vec2(angle.cos(), angle.sin())) * radius
  }))
}
