// The parts of the SVG that the puzzle and its key share. One unit is one millimeter.
import markup
import ./ride { Point }
import ./ruler { Letter, Tracks }
import ./trail { Trail, paint_width, picture_height, picture_width }

const letter_radius = 2.8

// One paint is dark and the other light, so that they and their mix still differ in gray.
table paint(letter: Letter) -> Str {
  :a => "#2456a6"
  :b => "#f5b02e"
}

table ink_on_paint(letter: Letter) -> Str {
  :a => "#ffffff"
  :b => "#23262d"
}

// Three places keep a trail's slope exact enough to measure from the file.
pub fn mm(length: F64) -> Text {
  digits = length.to_fixed(3)

  // Mirroring can leave a trail a hair outside the picture, and the sign would give that away.
  if digits == "-0.000" { "0" } else { digits.trim_end_chars("0").trim_suffix(".") }
}

// Draws the trails with the picture's top left corner at the origin.
//
// B gets a second, see-through coat. That leaves its own color as it was, and makes an even mix
// wherever A covered it, so neither trail is on top. A blend mode such as multiply would give a mix
// that's too like A in gray.
pub fn picture(tracks: Tracks) -> Html {
  (width, height) = (mm(picture_width), mm(picture_height))
  """
    <rect width="{width}" height="{height}" fill="#f6f3ec"/>
    <svg width="{width}" height="{height}">
    {painted(tracks.b, :b)}
    {painted(tracks.a, :a)}
    <g stroke-opacity="0.5">{painted(tracks.b, :b)}</g>
    </svg>
    <rect width="{width}" height="{height}" fill="none" stroke="#8a8578" stroke-width="0.3"/>
    """
}

// The square caps reach past the picture's edge, which cuts them off flush.
fn painted(trail: Trail, letter: Letter) -> Html {
  points = trail.points.map(point => "{mm(point.x)},{mm(point.y)}").join(" ")
  """
    <polyline class="trail-{letter.name}" fill="none" stroke="{paint(letter)}" stroke-width="{mm(paint_width)}" stroke-linecap="square" stroke-linejoin="round" points="{points}"/>
    """
}

// Letters both trails, outside the picture's left and right edges.
pub fn letters(tracks: Tracks) -> List<Html> {
  (a, b) = (tracks.a.points, tracks.b.points)
  gap = letter_radius + 1.2
  letter_pair(-gap, a[0].y, b[0].y)
    + letter_pair(picture_width + gap, a[a.size - 1].y, b[b.size - 1].y)
}

// Moves the two letters apart if they'd overlap.
fn letter_pair(x: F64, a_y: F64, b_y: F64) -> List<Html> {
  middle = (a_y + b_y) / 2.0
  offset = max((a_y - middle).abs(), letter_radius + 0.3).copysign(a_y - middle)
  [
    letter_disc(:a, Point { x, y: middle + offset }),
    letter_disc(:b, Point { x, y: middle - offset }),
  ]
}

pub fn letter_disc(letter: Letter, center: Point) -> Html {
  """
    <circle cx="{mm(center.x)}" cy="{mm(center.y)}" r="{mm(letter_radius)}" fill="{paint(letter)}"/>
    <text x="{mm(center.x)}" y="{mm(center.y + 1.3)}" text-anchor="middle" font-weight="bold" fill="{ink_on_paint(letter)}">{letter.text}</text>

    """
}

expect [mm(0.0), mm(250.0), mm(-4.0), mm(1.5), mm(2.71828)] == ["0", "250", "-4", "1.5", "2.718"]
expect mm(-1e-13) == "0"
