// The parts of the SVG that plain and guided pages share. One unit is one millimeter.
import markup
import ./ink
import ./ride { Point }
import ./ruler { Letter, Line, Tracks }
import ./trail { Trail, paint_width, picture_height, picture_width }

const letter_radius = 2.8
pub const tick_box_side = 4.0

// The color of words and thin lines.
pub const ink_color = "#23262d"

// A label is a pill with an outline. It has to fit the room that a guided key keeps for it.
const label_radius = 2.0
const label_outline = 0.3
const label_half_width = label_radius + ink.text_slide

expect label_radius + label_outline / 2.0 <= ink.text_radius

// A passing line has a solid label and a failing one a hollow label, to tell them apart in gray.
pub table Verdict | color: Str | label_fill: Str | label_ink: Str {
  passed          | "#14784a"  | "#14784a"       | "#ffffff"
  failed          | "#c2312d"  | "#ffffff"       | "#c2312d"
}

// One paint is dark and the other light, so that they and their mix still differ in gray.
table paint(letter: Letter) -> Str {
  :a => "#2456a6"
  :b => "#f5b02e"
}

table ink_on_paint(letter: Letter) -> Str {
  :a => "#ffffff"
  :b => ink_color
}

// Three places keep a trail's slope exact enough to measure from the file.
pub fn mm(length: F64) -> Text {
  digits = length.to_fixed(3)

  // Mirroring can leave a trail a hair outside the picture, and the sign would give that away.
  if digits == "-0.000" { "0" } else { digits.trim_end_chars("0").trim_suffix(".") }
}

// Draws the trails with the picture's top left corner at the origin.
//
// B gets a second, see-through coat. That leaves its own color as it was, and makes an even mix
// wherever A covered it, so neither trail is on top. A blend mode such as multiply would give a mix
// that's too like A in gray.
pub fn picture(tracks: Tracks) -> Html {
  (width, height) = (mm(picture_width), mm(picture_height))
  """
    <rect width="{width}" height="{height}" fill="#f6f3ec"/>
    <svg width="{width}" height="{height}">
    {painted(tracks.b, :b)}
    {painted(tracks.a, :a)}
    <g stroke-opacity="0.5">{painted(tracks.b, :b)}</g>
    </svg>
    <rect width="{width}" height="{height}" fill="none" stroke="#8a8578" stroke-width="0.3"/>
    """
}

// The square caps reach past the picture's edge, which cuts them off flush.
fn painted(trail: Trail, letter: Letter) -> Html {
  points = trail.points.map(point => "{mm(point.x)},{mm(point.y)}").join(" ")
  """
    <polyline class="trail-{letter.name}" fill="none" stroke="{paint(letter)}" stroke-width="{mm(paint_width)}" stroke-linecap="square" stroke-linejoin="round" points="{points}"/>
    """
}

// Letters both trails, outside the picture's left and right edges.
pub fn letters(tracks: Tracks) -> List<Html> {
  (a, b) = (tracks.a.points, tracks.b.points)
  gap = letter_radius + 1.2
  letter_pair(-gap, a[0].y, b[0].y)
    + letter_pair(picture_width + gap, a[a.size - 1].y, b[b.size - 1].y)
}

// Moves the two letters apart if they'd overlap.
fn letter_pair(x: F64, a_y: F64, b_y: F64) -> List<Html> {
  middle = (a_y + b_y) / 2.0
  offset = max((a_y - middle).abs(), letter_radius + 0.3).copysign(a_y - middle)
  [
    letter_disc(:a, Point { x, y: middle + offset }),
    letter_disc(:b, Point { x, y: middle - offset }),
  ]
}

pub fn letter_disc(letter: Letter, center: Point) -> Html {
  """
    <circle cx="{mm(center.x)}" cy="{mm(center.y)}" r="{mm(letter_radius)}" fill="{paint(letter)}"/>
    <text x="{mm(center.x)}" y="{mm(center.y + 1.3)}" text-anchor="middle" font-weight="bold" fill="{ink_on_paint(letter)}">{letter.text}</text>

    """
}

// Lays the arrows that go the rider's way over those that go the other way.
pub fn arrow_layers(right: [Html], reversed: [Html]) -> Html {
  """

    <g id="reversed">{reversed}</g>
    <g id="right">{right}</g>

    """
}

// Draws a dot on the rear trail, and an arrow from it that's labeled with its reading. A white
// border keeps the arrow visible where it runs along the paint.
pub fn arrow(line: Line, verdict: Verdict, size: F64, label_center: Point?) -> Html {
  (from, end) = (line.ruler.from, line.end())
  neck = line.ruler.mark(line.length - ink.arrowhead_length * size)
  barb = line.ruler.toward.perpendicular() * (ink.arrowhead_half_width * size)
  head = [end, neck + barb, neck - barb].map(corner => "{mm(corner.x)},{mm(corner.y)}").join(" ")
  dashes = if line.reading is none { "{mm(1.4 * size)} {mm(size)}" } else { "none" }
  """

    <path d="M{mm(from.x)},{mm(from.y)} L{mm(neck.x)},{mm(neck.y)}" stroke="#ffffff" stroke-width="{mm(0.9 * size)}"/>
    <line x1="{mm(from.x)}" y1="{mm(from.y)}" x2="{mm(end.x)}" y2="{mm(end.y)}" stroke="{verdict.color}" stroke-width="{mm(0.45 * size)}" stroke-dasharray="{dashes}"/>
    <polygon points="{head}" fill="{verdict.color}"/>
    <circle cx="{mm(from.x)}" cy="{mm(from.y)}" r="{mm(size)}" stroke="#ffffff" stroke-width="{mm(0.3 * size)}"/>
    {label(line, verdict, size, label_center)}
    """
}

fn label(line: Line, verdict: Verdict, size: F64, place: Point?) -> Html {
  (some(reading), some(center)) = (line.reading, place) else return ""
  """
    <g transform="translate({mm(center.x)} {mm(center.y)}) scale({mm(size)})"><rect x="{mm(-label_half_width)}" y="{mm(-label_radius)}" width="{mm(2.0 * label_half_width)}" height="{mm(2.0 * label_radius)}" rx="{mm(label_radius)}" fill="{verdict.label_fill}" stroke="{verdict.color}" stroke-width="{mm(label_outline)}"/><text y="1.15" font-size="3.2" font-weight="bold" text-anchor="middle" fill="{verdict.label_ink}">{reading}</text></g>
    """
}

// `x` and `y` are its top left corner, and a plain sheet's has no `x`. One template can't write
// both, since an attribute that's left out still leaves its space, which would change that sheet's
// bytes.
pub fn tick_box(x: F64?, y: F64) -> Html {
  (side, rounding, outline) = (mm(tick_box_side), mm(0.6), mm(0.35))
  match x {
    some(left) => """
      <rect x="{mm(left)}" y="{mm(y)}" width="{side}" height="{side}" rx="{rounding}" fill="none" stroke="{ink_color}" stroke-width="{outline}"/>
      """
    none => """
      <rect y="{mm(y)}" width="{side}" height="{side}" rx="{rounding}" fill="none" stroke="{ink_color}" stroke-width="{outline}"/>
      """
  }
}

pub fn bicycle_diagram() -> Html {
  """
    <text font-size="4.2" font-weight="bold">A bicycle from above</text>
    <g transform="translate(12 35)" fill="none" stroke-linecap="round">
    <path d="M2,7 A21,21 0 0 1 0,-2" stroke="#c9c4b6" stroke-width="1.3"/>
    <path d="M-7.3,7 A29.7,29.7 0 0 1 0,-23" stroke="#c9c4b6" stroke-width="1.3"/>
    <path d="M0,-2 V-23" stroke="#c2452d" stroke-width="1"/>
    <path d="M0,3 V-7 M-3.5,-19.5 L3.5,-26.5" stroke="{ink_color}" stroke-width="1.7"/>
    <path d="M-5,-25.5 Q-3,-26 0,-23 T2.5,-18" stroke="#6b6f78" stroke-width="0.8"/>
    <path d="M0,-13 L1.5,-9 H-1.5 Z" fill="{ink_color}" stroke="{ink_color}" stroke-width="0.8" stroke-linejoin="round"/>
    <path d="M7,-23 H10 M8.5,-23 V-2 M7,-2 H10" stroke="#6b6f78" stroke-width="0.3"/>
    </g>
    <g font-size="3.2">
    <text x="24" y="13">front wheel</text>
    <text x="24" y="23.5">fixed length</text>
    <text x="24" y="34">rear wheel</text>
    </g>

    """
}

expect [mm(0.0), mm(250.0), mm(-4.0), mm(1.5), mm(2.71828)] == ["0", "250", "-4", "1.5", "2.718"]
expect mm(-1e-13) == "0"
