// What a beginner reads on a ruler at a guided sheet's spot, and whether that's hard to get wrong.
//
// These rules decide which spots are accepted, so changing one can move a number's spots.
import vectors { vec2 }
import ./ruler { Line, Ruler }
import ./trail { Trail }

const longest = F64(ruler.ruler_length)

// A shorter reading would end under the mark on its own guide.
const shortest = 8.0

// A length that's nearer than this to half a millimeter could be rounded either way.
const rounding_margin = 0.1

// A ruler may be turned by 2 degrees, and its length may then move by 3 mm. These are a little
// stricter, so that the rule still holds once the page's numbers are rounded.
const widest_turn = 2.02
const largest_shift = 2.98

// A ruler that meets the trail stays just off its paint, until it's `final_approach` from there.
const narrowest_pass = trail.paint_width / 2.0 + 0.05
const final_approach = 5.0

// A miss clears the paint by this much more than a pass, for the square corners at a trail's ends.
const corner_margin = 0.3

// Returns the whole millimeters to the ruler's first meeting with the trail, or none for a miss.
pub fn of(along: Ruler, other: Trail) -> Int? {
  claim match other.first_crossing(along.from, along.toward) {
    some(first) if not (first.distance > 100.0) => result == first.distance.round().to_int()
    else => result is none
  }

  length = length_to(along, other)
  if length > longest { return none }
  length.round().to_int() else panic("a length on the ruler is finite")
}

// Returns the line that a pencil would leave. For a miss, it runs the ruler's whole length.
pub fn line(along: Ruler, other: Trail) -> Line {
  Line { ruler: along, length: min(length_to(along, other), longest), reading: of(along, other) }
}

// This is infinite if the ruler never meets the trail.
fn length_to(along: Ruler, other: Trail) -> F64 {
  other.first_crossing(along.from, along.toward)?.distance else F64.infinity()
}

pub fn is_easy(along: Ruler, other: Trail) -> Bool {
  length = length_to(along, other)
  if length > longest { is_easy_miss(along, other) } else { is_easy_meeting(along, other, length) }
}

fn is_easy_miss(along: Ruler, other: Trail) -> Bool {
  turned_lengths(along, other).all(turned => turned.round() > longest)
    and along.keeps_off(other, longest, narrowest_pass + corner_margin)
}

fn is_easy_meeting(along: Ruler, other: Trail, length: F64) -> Bool {
  if length < shortest or (length - length.round()).abs() > 0.5 - rounding_margin { return false }

  // Nothing may stop a turned ruler much sooner, and one unbroken piece of the trail has to stop it
  // in time. Six steps each way are more than it can cover, even at the ruler's far end.
  farthest = min(length + largest_shift, longest - rounding_margin)
  turned_lengths(along, other.around(along.mark(length), 6)).all(turned => turned <= farthest)
    and turned_lengths(along, other).all(turned => turned >= length - largest_shift)
    and has_clear_approach(along, other, length)
}

// Whether a ruler that meets the trail at this length keeps off its paint on the way.
pub fn has_clear_approach(along: Ruler, other: Trail, length: F64) -> Bool {
  along.keeps_off(other, length - final_approach, narrowest_pass)
}

// Returns the lengths at the widest turn each way, and to each of the trail's points in between.
// Trying a few angles instead could overlook a bend that only just reaches in.
fn turned_lengths(along: Ruler, other: Trail) -> List<F64> {
  angle = widest_turn.to_radians()
  (cos, sin) = (angle.cos(), angle.sin())
  var lengths = [vec2(cos, sin), vec2(cos, -sin)].map(turn => {
    length_to(Ruler { ..along, toward: along.toward.rotate(turn) }, other)
  })

  for point in other.points {
    offset = point - along.from
    if along.toward.cross(offset).abs() * cos <= along.toward.dot(offset) * sin {
      lengths.push(offset.length())
    }
  }

  lengths
}
