// The answer key. Its large picture is the same size as the puzzle's, so a ruler can check it.
import markup
import ./drawing { mm }
import ./evidence
import ./page { left_margin, right_margin }
import ./puzzle { Puzzle }
import ./ride { Point }
import ./ruler { Choice, Line, Tracks }

// A passing line has a solid label and a failing one a hollow label, to tell them apart in gray.
pub table Verdict | color: Str | label_fill: Str | label_ink: Str {
  passed          | "#14784a"  | "#14784a"       | "#ffffff"
  failed          | "#c2312d"  | "#ffffff"       | "#c2312d"
}

const panels_top = 152.0
const small_scale = 0.32

// Marks are drawn this much larger in a small picture, so that they can still be read.
const small_mark_size = 2.3

const bar_scale = 0.42

pub fn draw(solved: Puzzle, set_note: Str = "") -> Html uses nothing {
  // Only the answer is said to pass, and its bars all read the bicycle's length.
  claim before bar_chart(choice, lines, verdict) {
    if verdict is :passed {
      choice == solved.answer and every line in lines { line.reading == solved.wheelbase }
    } else {
      choice != solved.answer
        and evidence.are_measured_for(lines, solved.tracks, choice)
        and evidence.differ_by_10(lines)
    }
  }

  // A small picture shows a wrong choice, with lines that were measured for it and that refute it.
  claim before small_picture(tracks, choice, lines) {
    identical(tracks, solved.tracks)
      and choice != solved.answer
      and evidence.are_measured_for(lines, tracks, choice)
      and evidence.refutes(lines, tracks.trail(choice.front))
  }

  // It says that the lengths behind the rear wheel disagree, and they do.
  claim before page.key(_, _, behind, _, _) {
    behind is :unequal and evidence.differ_by_10(solved.evidence.reversed)
  }

  (answer, lines) = (solved.answer, solved.evidence)
  arrows = arrow_layers(
    right: lines.right.map(line => measured_line(line, :passed, 1.0)),
    reversed: lines.reversed.map(line => measured_line(line, :failed, 1.0)),
  )

  body: Html = """
    {page.large_picture(solved.tracks, arrows)}
    {page.place(left_margin, panels_top, bar_chart(answer, lines.right, :passed))}
    {page.place(57.0, panels_top, bar_chart(answer.reversed(), lines.reversed, :failed))}
    {page.place(100.5, panels_top, small_picture(solved.tracks, answer.swapped(), lines.swapped))}
    {page.place(184.5, panels_top, small_picture(solved.tracks, answer.swapped().reversed(), lines.swapped_and_reversed))}
    <text x="{mm(right_margin)}" y="202" font-size="2.8" text-anchor="end">Lengths are to the middle of the paint. The small pictures are reduced. Their numbers are millimeters on the puzzle.</text>
    """

  rear_wheel = "Each dot is the rear wheel on trail {answer.front.other().text}."
  page.key(solved, rear_wheel, :unequal, set_note, body)
}

// Lays the arrows that go the rider's way over those that go the other way.
pub fn arrow_layers(right: [Html], reversed: [Html]) -> Html {
  """

    <g id="reversed">{reversed}</g>
    <g id="right">{right}</g>

    """
}

fn measured_line(line: Line, verdict: Verdict, size: F64) -> Html {
  arrow(line, verdict, size, line.ruler.mark((line.length - 1.2 * size) / 2.0))
}

// Draws a dot on the rear trail, and an arrow from it that's labeled with its reading. A white
// border keeps the arrow visible where it runs along the paint.
pub fn arrow(line: Line, verdict: Verdict, size: F64, label_center: Point?) -> Html {
  (from, end) = (line.ruler.from, line.end())
  neck = line.ruler.mark(line.length - 2.4 * size)
  barb = line.ruler.toward.perpendicular() * (0.9 * size)
  head = [end, neck + barb, neck - barb].map(corner => "{mm(corner.x)},{mm(corner.y)}").join(" ")
  dashes = if line.reading is none { "{mm(1.4 * size)} {mm(size)}" } else { "none" }
  """

    <path d="M{mm(from.x)},{mm(from.y)} L{mm(neck.x)},{mm(neck.y)}" stroke="#ffffff" stroke-width="{mm(0.9 * size)}"/>
    <line x1="{mm(from.x)}" y1="{mm(from.y)}" x2="{mm(end.x)}" y2="{mm(end.y)}" stroke="{verdict.color}" stroke-width="{mm(0.45 * size)}" stroke-dasharray="{dashes}"/>
    <polygon points="{head}" fill="{verdict.color}"/>
    <circle cx="{mm(from.x)}" cy="{mm(from.y)}" r="{mm(size)}" stroke="#ffffff" stroke-width="{mm(0.3 * size)}"/>
    {label(line, verdict, size, label_center)}
    """
}

fn label(line: Line, verdict: Verdict, size: F64, place: Point?) -> Html {
  (some(reading), some(center)) = (line.reading, place) else return ""
  """
    <g transform="translate({mm(center.x)} {mm(center.y)}) scale({mm(size)})"><rect x="-2.9" y="-2" width="5.8" height="4" rx="2" fill="{verdict.label_fill}" stroke="{verdict.color}" stroke-width="0.3"/><text y="1.15" font-size="3.2" font-weight="bold" text-anchor="middle" fill="{verdict.label_ink}">{reading}</text></g>
    """
}

fn heading(choice: Choice, verdict: Verdict, finding: Str) -> Html {
  """
    <text font-size="3.3" font-weight="bold">{choice.front.text} in front, {choice.direction.text}</text>
    <text y="5" font-size="3.3" fill="{verdict.color}">{finding}</text>

    """
}

// Lines the large picture's readings up, one above another, so that they can be compared by eye.
fn bar_chart(choice: Choice, lines: [Line], verdict: Verdict) -> Html {
  var bars = List<Html>()
  for row, reading in lines.filter_map(line => line.reading) {
    (top, width) = (9.0 + 6.5 * F64(row), F64(reading) * bar_scale)
    bars.push("""
      <rect y="{mm(top)}" width="{mm(width)}" height="4" fill="{verdict.color}"/>
      <text x="{mm(width + 1.2)}" y="{mm(top + 3.1)}" font-size="3">{reading} mm</text>

      """)
  }

  finding = if verdict is :passed { "Passes: all equal" } else { "Fails: unequal" }
  "{heading(choice, verdict, finding)}{bars}"
}

fn small_picture(tracks: Tracks, choice: Choice, lines: [Line]) -> Html {
  finding = if lines.any(line => line.reading is none) {
    "Fails: a dashed line never meets trail {choice.front.text}"
  } else {
    "Fails: unequal"
  }

  """
    {heading(choice, :failed, finding)}<g transform="translate(0 9) scale({mm(small_scale)})">
    {drawing.picture(tracks)}{lines.map(line => measured_line(line, :failed, small_mark_size))}
    </g>
    """
}
