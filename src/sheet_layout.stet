// Checks that a guided sheet's picture can be read, and places its spots' names.
//
// Spots are discarded if either fails, so a change here can move a number's spots.
import math { tau }
import vectors { vec2 }
import ./ink { guide_reach, mark_radius }
import ./ride { Point }
import ./ruler { Letter, Line, Ruler, Tracks }
import ./spots { Spots }

// A name stays this far from a line that the club might draw along a ruler.
const gap_to_pencil_line = 0.9

pub data Name { text: Text, center: Point }

// Whether no guide's dot or mark hides the end of one of these lines. A miss's end counts too.
pub fn shows_ends(guides: [Ruler], pencil_lines: [Line]) -> Bool {
  marks = guides.flat_map(guide => [-guide_reach, 0.0, guide_reach].map(at => guide.mark(at)))
  pencil_lines.all(line => marks.all(mark => (line.end() - mark).length() >= mark_radius))
}

// Returns none if some name has no room. The names keep off the lines of every choice, since making
// way for only the key's arrows would show which trail is the rear wheel's.
pub fn place_names(tracks: Tracks, chosen: Spots, pencil_lines: [Line]) -> List<Name>? {
  var taken = chosen.all_guides(tracks).map(ink.of_guide)
    + pencil_lines.map(line => ink.along(line.ruler, 0.0, line.length, gap_to_pencil_line))

  var names = List<Name>()
  for letter in Letter.all {
    for index, guide in chosen.guides(tracks, letter) {
      center = try places_around(guide).first_where(place => {
        ink.text_fits(place, taken)
          and ink.text_is_off_paint(place, tracks.a)
          and ink.text_is_off_paint(place, tracks.b)
      })

      taken.push(ink.of_text(center))
      names.push(Name { text: spots.name(letter, index), center })
    }
  }

  names
}

// The nearest come first. They're all less than halfway to any other spot.
fn places_around(guide: Ruler) -> List<Point> {
  [4.2, 5.0, 5.8, 6.6].flat_map(radius => List.filled_by(24, step => {
    angle = tau * F64(step) / 24.0
    guide.from + guide.toward.rotate(vec2(angle.cos(), angle.sin())) * radius
  }))
}
