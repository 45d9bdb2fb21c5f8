// What's around the drawing on every page: its size, margins and headings, in millimeters.
import markup
import ./drawing { ink_color, mm }
import ./puzzle { Number, Puzzle }
import ./ruler { Tracks }

// A landscape page of this size fits both A4 and US Letter without scaling.
const page_width = 279
const page_height = 210

// The page has its own margins. If a browser added more, it would shrink the page, even at 100%.
const print_style: Html = embed "print_style.html"

// These are measured from the page's top left corner.
pub const left_margin = 14.5
pub const right_margin = F64(page_width) - left_margin
const picture_top = 27.0
pub const below_picture = 153.0

// What a key says of its red arrows.
pub table Behind | text: Str {
  unequal        | "the lengths disagree"
  miss           | "a ruler misses"
}

pub fn sheet(number: Number, set_note: Str, body: Html) -> Html {
  frame(
    "Which way did it ride?",
    "A bicycle rolled through wet paint and left these two trails. Which is the front wheel’s, and which way was the rider going?",
    "Puzzle {number}",
    set_note,
    body,
  )
}

// The subtitle begins with `rear_wheel`, a sentence that says where the picture shows that wheel.
pub fn key(solved: Puzzle, rear_wheel: Str, behind: Behind, set_note: Str, body: Html) -> Html {
  answer = solved.answer
  frame(
    "{answer.front.text} was in front, riding {answer.direction.text}",
    "{rear_wheel} Ahead of it, trail {answer.front.text} is always {solved.wheelbase} mm away, which is the bicycle’s length. Behind it, {behind.text}.",
    "Key to puzzle {solved.number}",
    set_note,
    body,
  )
}

// `set_note` gives the page's place in a set. It's empty for a page by itself.
pub fn frame(title: Str, subtitle: Str, corner_note: Str, set_note: Str, body: Html) -> Html {
  """
    <svg xmlns="http://www.w3.org/2000/svg" width="{page_width}mm" height="{page_height}mm" viewBox="0 0 {page_width} {page_height}" font-family="Helvetica, Arial, sans-serif" font-size="3.6" fill="{ink_color}">
    <title>{title} ({corner_note})</title>
    {print_style}<rect width="{page_width}" height="{page_height}" fill="#ffffff"/>
    <text x="{mm(left_margin)}" y="16" font-size="8" font-weight="bold">{title}</text>
    <text x="{mm(left_margin)}" y="23">{subtitle}</text>
    <text x="{mm(right_margin)}" y="16" font-size="4.2" text-anchor="end">{corner_note}</text>{note_above_corner(set_note)}
    {body}
    </svg>

    """
}

fn note_above_corner(note: Str) -> Html {
  if note.is_empty() { return "" }
  """
    <text x="{mm(right_margin)}" y="11" font-size="3.2" text-anchor="end">{note}</text>
    """
}

// Draws the lettered trails at true size. `overlay` goes over them, in the picture's coordinates.
pub fn large_picture(tracks: Tracks, overlay: Html = "") -> Html {
  place(left_margin, picture_top, "\n{drawing.picture(tracks)}\n{drawing.letters(tracks)}{overlay}")
}

// Puts a part's origin at this place on the page.
pub fn place(x: F64, y: F64, part: Html) -> Html {
  """
    <g transform="translate({mm(x)} {mm(y)})">{part}</g>
    """
}
