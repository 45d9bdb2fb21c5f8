// The key to a guided sheet. It has the same picture and the same table, filled in.
import markup
import ./drawing { Verdict, mm }
import ./guided { Guided }
import ./guided_drawing
import ./key_layout { Arrow }
import ./page { Behind, below_picture, left_margin }
import ./ruler { Choice, Direction }

pub fn draw(marked: Guided, set_note: Str = "") -> Html uses nothing {
  // A row has the readings at the sheet's spots. Only the answer's is ticked, and only it has four
  // equal lengths.
  claim before filled_row(choice, readings, verdict) {
    readings == marked.markings.spots.row(marked.solved.tracks, choice)
      and readings.size == 4
      and (verdict is :passed) == (choice == marked.solved.answer)
      and (verdict is :passed)
        == every each in readings { each is not none and each == readings[0] }
  }

  // It says that the lengths behind the rear wheel disagree if two of them are 10 mm apart.
  // Otherwise it says that a ruler misses, and one does.
  claim before page.key(_, _, behind, _, _) {
    spec row = marked.markings.spots.row(marked.solved.tracks, marked.solved.answer.reversed())
    (behind is :unequal) == (any short in row {
      any long in row {
        short is some(low) and long is some(high) and high - low >= 10
      }
    })
      and if behind is :miss {
        any each in row { each is none }
      }
  }

  solved = marked.solved
  var rows = List<Html>()
  for choice in ruler.choices {
    verdict: Verdict = if choice == solved.answer { :passed } else { :failed }
    rows.push(filled_row(choice, marked.markings.spots.row(solved.tracks, choice), verdict))
  }

  markings = guided_drawing.guides_and_names(solved.tracks, marked.markings)
  layers = drawing.arrow_layers(
    right: arrows(marked.arrows, solved.answer.direction, :passed),
    reversed: arrows(marked.arrows, solved.answer.direction.opposite(), :failed),
  )

  body: Html = """
    {page.large_picture(solved.tracks, "{markings}{layers}")}
    {page.place(left_margin, below_picture, explanation(solved.answer))}
    {guided_drawing.readings_table("The readings", rows, "{solved.wheelbase}")}
    """

  rear_wheel = "Each spot on trail {solved.answer.front.other().text} is the rear wheel."
  red_row = marked.markings.spots.row(solved.tracks, solved.answer.reversed())
  behind: Behind = if ruler.has_spread(red_row) { :unequal } else { :miss }
  page.key(solved, rear_wheel, behind, set_note, body)
}

fn arrows(placed: [Arrow], direction: Direction, verdict: Verdict) -> List<Html> {
  placed
    .filter(arrow => arrow.direction == direction)
    .map(arrow => drawing.arrow(arrow.line, verdict, 1.0, arrow.label_center))
}

fn explanation(answer: Choice) -> Html {
  """
    <text font-size="4.2" font-weight="bold">Checking a table</text>
    <text y="7">Only the ticked row has four equal lengths. Those are the green arrows,</text>
    <text y="12">with solid labels. The red arrows, with hollow labels, go the other way from</text>
    <text y="17">the same spots on trail {answer.front.other().text}. A dashed one is a miss.</text>
    <text y="24">A reading is the whole millimeters from a spot to the first meeting with the</text>
    <text y="29">other trail, at the middle of the paint. It’s a miss if the ruler leaves the</text>
    <text y="34">picture or passes {ruler.ruler_length} mm first.</text>
    """
}

fn filled_row(choice: Choice, readings: [Int?], verdict: Verdict) -> Html {
  var cells = List<Html>()
  for column, reading in readings {
    center = guided_drawing.cell_center(choice, column)
    text: Text = if reading is some(length) { "{length}" } else { "miss" }
    cells.push("""
      <text x="{mm(center.x)}" y="{mm(center.y + 1.3)}" font-weight="bold" text-anchor="middle" fill="{verdict.color}">{text}</text>

      """)
  }

  if verdict is :passed { cells.push(tick(choice)) }
  "{cells}"
}

fn tick(choice: Choice) -> Html {
  box = guided_drawing.tick_box_corner(choice)
  """
    <polygon transform="translate({mm(box.x)} {mm(box.y)})" points="0.3,2.2 1,1.6 1.6,2.4 3.1,0.3 3.8,0.8 1.7,3.7" fill="{Verdict.passed.color}"/>

    """
}
