// The answer key. Its large picture is the same size as the puzzle's, so a ruler can check it.
import markup
import ./drawing { Verdict, mm }
import ./evidence
import ./ink
import ./page { left_margin, right_margin }
import ./puzzle { Puzzle }
import ./ruler { Choice, Line, Tracks }

const panels_top = 152.0
const small_scale = 0.32

// Marks are drawn this much larger in a small picture, so that they can still be read.
const small_mark_size = 2.3

const bar_scale = 0.42

pub fn draw(solved: Puzzle, set_note: Str = "") -> Html uses nothing {
  // Only the answer is said to pass, and its bars all read the bicycle's length.
  claim before bar_chart(choice, lines, verdict) {
    if verdict is :passed {
      choice == solved.answer and every line in lines { line.reading == solved.wheelbase }
    } else {
      choice != solved.answer
        and evidence.are_measured_for(lines, solved.tracks, choice)
        and evidence.differ_by_10(lines)
    }
  }

  // A small picture shows a wrong choice, with lines that were measured for it and that refute it.
  claim before small_picture(tracks, choice, lines) {
    identical(tracks, solved.tracks)
      and choice != solved.answer
      and evidence.are_measured_for(lines, tracks, choice)
      and evidence.refutes(lines, tracks.trail(choice.front))
  }

  // It says that the lengths behind the rear wheel disagree, and they do.
  claim before page.key(_, _, behind, _, _) {
    behind is :unequal and evidence.differ_by_10(solved.evidence.reversed)
  }

  (answer, lines) = (solved.answer, solved.evidence)
  arrows = drawing.arrow_layers(
    right: lines.right.map(line => measured_line(line, :passed, 1.0)),
    reversed: lines.reversed.map(line => measured_line(line, :failed, 1.0)),
  )

  body: Html = """
    {page.large_picture(solved.tracks, arrows)}
    {page.place(left_margin, panels_top, bar_chart(answer, lines.right, :passed))}
    {page.place(57.0, panels_top, bar_chart(answer.reversed(), lines.reversed, :failed))}
    {page.place(100.5, panels_top, small_picture(solved.tracks, answer.swapped(), lines.swapped))}
    {page.place(184.5, panels_top, small_picture(solved.tracks, answer.swapped().reversed(), lines.swapped_and_reversed))}
    <text x="{mm(right_margin)}" y="202" font-size="2.8" text-anchor="end">Lengths are to the middle of the paint. The small pictures are reduced. Their numbers are millimeters on the puzzle.</text>
    """

  rear_wheel = "Each dot is the rear wheel on trail {answer.front.other().text}."
  page.key(solved, rear_wheel, :unequal, set_note, body)
}

fn measured_line(line: Line, verdict: Verdict, size: F64) -> Html {
  middle = line.ruler.mark((line.length - ink.arrowhead_length / 2.0 * size) / 2.0)
  drawing.arrow(line, verdict, size, label_center: middle)
}

fn heading(choice: Choice, verdict: Verdict, finding: Str) -> Html {
  """
    <text font-size="3.3" font-weight="bold">{choice.front.text} in front, {choice.direction.text}</text>
    <text y="5" font-size="3.3" fill="{verdict.color}">{finding}</text>

    """
}

// Lines the large picture's readings up, one above another, so that they can be compared by eye.
fn bar_chart(choice: Choice, lines: [Line], verdict: Verdict) -> Html {
  var bars = List<Html>()
  for row, reading in lines.filter_map(line => line.reading) {
    (top, width) = (9.0 + 6.5 * F64(row), F64(reading) * bar_scale)
    bars.push("""
      <rect y="{mm(top)}" width="{mm(width)}" height="4" fill="{verdict.color}"/>
      <text x="{mm(width + 1.2)}" y="{mm(top + 3.1)}" font-size="3">{reading} mm</text>

      """)
  }

  finding = if verdict is :passed { "Passes: all equal" } else { "Fails: unequal" }
  "{heading(choice, verdict, finding)}{bars}"
}

fn small_picture(tracks: Tracks, choice: Choice, lines: [Line]) -> Html {
  finding = if lines.any(line => line.reading is none) {
    "Fails: a dashed line never meets trail {choice.front.text}"
  } else {
    "Fails: unequal"
  }

  """
    {heading(choice, :failed, finding)}<g transform="translate(0 9) scale({mm(small_scale)})">
    {drawing.picture(tracks)}{lines.map(line => measured_line(line, :failed, small_mark_size))}
    </g>
    """
}
