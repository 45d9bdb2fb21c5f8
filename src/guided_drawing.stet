// The parts of the SVG that a guided sheet and its key share. One unit is one millimeter.
import markup
import vectors { vec2 }
import ./drawing { ink_color, mm }
import ./guided { Markings }
import ./ink { guide_reach }
import ./page
import ./ride { Point }
import ./ruler { Choice, Direction, Letter, Ruler, Tracks }
import ./sheet_layout { Name }
import ./spots

const table_left = 164.0
const cells_left = 48.0
const cell_width = 11.5
const cell_height = 8.0
const tick_box_left = 96.5

pub fn guides_and_names(tracks: Tracks, markings: Markings) -> Html {
  "{markings.spots.all_guides(tracks).map(guide)}{markings.names.map(name)}"
}

// A white border keeps the guide visible on the dark paint, and leaves some paint on each side.
fn guide(along: Ruler) -> Html {
  (from, to) = (along.mark(-guide_reach), along.mark(guide_reach))
  """
    <path d="M{mm(from.x)},{mm(from.y)} L{mm(to.x)},{mm(to.y)}" stroke="#ffffff" stroke-width="0.7"/>
    <line x1="{mm(from.x)}" y1="{mm(from.y)}" x2="{mm(to.x)}" y2="{mm(to.y)}" stroke="{ink_color}" stroke-width="0.3"/>
    {end_mark(:leftward, from)}
    {end_mark(:rightward, to)}
    <circle cx="{mm(along.from.x)}" cy="{mm(along.from.y)}" r="1" stroke="#ffffff" stroke-width="0.3"/>

    """
}

// The two marks are equally heavy, and neither points anywhere, so neither looks like the answer.
// With its outline, each has to fit in `ink.mark_radius`.
fn end_mark(direction: Direction, center: Point) -> Html {
  match direction {
    :rightward => """
      <rect x="{mm(center.x - 1.0)}" y="{mm(center.y - 1.0)}" width="2" height="2" fill="#ffffff" stroke="{ink_color}" stroke-width="0.3"/>
      """
    :leftward => """
      <circle cx="{mm(center.x)}" cy="{mm(center.y)}" r="1.13" fill="#ffffff" stroke="{ink_color}" stroke-width="0.3"/>
      """
  }
}

fn name(placed: Name) -> Html {
  """
    <text x="{mm(placed.center.x)}" y="{mm(placed.center.y + 1.2)}" font-size="3.4" font-weight="bold" text-anchor="middle">{placed.text}</text>

    """
}

// Draws the table in its place on the page. A key fills in its rows and the bicycle's length.
pub fn readings_table(heading: Str, filled_rows: [Html], length: Str) -> Html {
  page.place(table_left, page.below_picture, """
    <text font-size="4.2" font-weight="bold">{heading}</text>
    {Letter.all.flat_map(column_names)}{ruler.choices.map(empty_row)}{filled_rows}<text y="48">The bicycle is {length} mm long.</text>
    """)
}

// The two rows for a front trail share their spots, and so one line of names above them.
fn row_top(choice: Choice) -> F64 {
  2.0 + 22.5 * F64(Int(choice.front)) + cell_height * F64(Int(choice.direction))
}

fn cell_left(column: Int) -> F64 { cells_left + cell_width * F64(column) }

pub fn cell_center(choice: Choice, column: Int) -> Point {
  vec2(cell_left(column) + cell_width / 2.0, row_top(choice) + cell_height / 2.0)
}

pub fn tick_box_corner(choice: Choice) -> Point {
  vec2(tick_box_left, row_top(choice) + (cell_height - drawing.tick_box_side) / 2.0)
}

fn column_names(front: Letter) -> List<Html> {
  top = row_top(Choice { front, direction: :rightward })
  List.filled_by(spots.per_trail, column => {
    center = vec2(cell_left(column) + cell_width / 2.0, top - 2.5)
    name(Name { text: spots.name(front.other(), column), center })
  })
}

fn empty_row(choice: Choice) -> Html {
  top = row_top(choice)
  (middle, box) = (top + cell_height / 2.0, tick_box_corner(choice))
  """
    {drawing.letter_disc(choice.front, vec2(2.8, middle))}<text x="7.3" y="{mm(middle + 1.3)}">in front, {choice.direction.text}</text>
    {half_guide(choice.direction, vec2(cells_left - 4.5, middle))}
    {List.filled_by(spots.per_trail, column => empty_cell(column, top))}{drawing.tick_box(box.x, box.y)}

    """
}

// Shows which end of a guide to follow. A square by itself would pass for a tick box.
fn half_guide(direction: Direction, middle: Point) -> Html {
  half = vec2(2.0 * direction.sign, 0.0)
  (spot, end) = (middle - half, middle + half)
  """
    <path d="M{mm(spot.x)},{mm(spot.y)} H{mm(end.x)}" stroke="{ink_color}" stroke-width="0.3"/>
    <circle cx="{mm(spot.x)}" cy="{mm(spot.y)}" r="0.7"/>{end_mark(direction, end)}
    """
}

fn empty_cell(column: Int, top: F64) -> Html {
  """
    <rect x="{mm(cell_left(column))}" y="{mm(top)}" width="{mm(cell_width)}" height="{mm(cell_height)}" fill="none" stroke="#6b6f78" stroke-width="0.3"/>

    """
}
