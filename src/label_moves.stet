// Moves a guided key's labels off the places where readings end.
//
// This comes after the spots are accepted, so it's free to change.
import ./ink
import ./key_layout { Arrow, Backdrop }
import ./ride { Point }
import ./ruler { Line }
import ./trail

// A label stays this far from each place where a reading ends.
const gap_to_end = 1.0

// The spots can't be discarded for a label that's too near, since their number would get others. So
// a label that has no better room stays.
pub fn keep_off_ends(edit arrows: [Arrow], pencil_lines: [Line], backdrop: Backdrop) {
  ends = pencil_lines.filter(line => line.reading is not none).map(line => line.end())
  for i in 0..arrows.size {
    center = arrows[i].label_center else continue
    if is_off_ends(center, ends) { continue }

    line = arrows[i].line
    places = (key_layout.usual_places(line, backdrop.rear) + fine_grid(line)).filter(
      place => is_nearest(line, place, arrows) and is_off_ends(place, ends)
    )

    if key_layout.first_with_room(places, i, arrows, backdrop) is some(place) {
      arrows[i].label_center = place
    }
  }
}

fn is_off_ends(center: Point, ends: [Point]) -> Bool {
  label = ink.of_text(center)
  ends.all(end => label.is_clear_of(end, gap_to_end))
}

// Returns a row of points for every quarter millimeter out to 5 mm from the arrow.
fn fine_grid(line: Line) -> List<Point> {
  offsets = List.filled_by(20, i => F64(i + 1) / 4.0).flat_map(offset => [offset, -offset])
  key_layout.parallel_rows(line, offsets)
}

// A label seems to belong to the arrow that's nearest.
fn is_nearest(line: Line, place: Point, arrows: [Arrow]) -> Bool {
  nearest = arrows.min_by(arrow => {
    trail.distance_to_segment(place, arrow.line.ruler.from, arrow.line.end())
  })

  nearest?.line == line
}
