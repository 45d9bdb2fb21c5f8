// The room that things take up in a guided picture, and whether text fits among them.
//
// Spots are discarded if their text doesn't fit, so a change here can move a number's spots.
import vectors { vec2 }
import ./ride { Point }
import ./ruler { Ruler }
import ./trail { Trail }

// A guide reaches this far each way from its spot. Its dot and its end marks fit in `mark_radius`.
pub const guide_reach = 6.0
pub const mark_radius = 1.7

// A name or a label fits in a disc of this radius that's slid a little to each side.
pub const text_radius = 2.2
pub const text_slide = 0.9

pub const arrowhead_length = 2.4
pub const arrowhead_half_width = 0.9

// Everything within `radius` of a straight line.
pub data Ink { from: Point, to: Point, radius: F64 }

pub fn Ink.is_clear_of(self, point: Point, gap: F64) -> Bool {
  trail.distance_to_segment(point, @from, @to) >= @radius + gap
}

pub fn along(ruler: Ruler, from: F64, to: F64, radius: F64) -> Ink {
  Ink { from: ruler.mark(from), to: ruler.mark(to), radius }
}

pub fn of_guide(guide: Ruler) -> Ink { along(guide, -guide_reach, guide_reach, mark_radius) }

pub fn of_text(center: Point) -> Ink {
  along(Ruler { from: center, toward: vec2(1.0, 0.0) }, -text_slide, text_slide, text_radius)
}

// Whether text that's centered here is inside the picture, and off all this ink.
pub fn text_fits(center: Point, taken: [Ink]) -> Bool {
  text_discs(center).all(disc => {
    trail.distance_to_edge(disc) >= text_radius
      and taken.all(ink => ink.is_clear_of(disc, text_radius))
  })
}

pub fn text_is_off_paint(center: Point, painted: Trail) -> Bool {
  text_discs(center).all(disc => painted.distance_to(disc) >= text_radius + trail.paint_width / 2.0)
}

fn text_discs(center: Point) -> [Point; 3] {
  [center - vec2(text_slide, 0.0), center, center + vec2(text_slide, 0.0)]
}
