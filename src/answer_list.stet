// The first page of the leader's file, which lists a set's answers.
import markup
import ./drawing { mm }
import ./page
import ./puzzle { Number }
import ./puzzle_set { Entry }

// The largest set's 18 rows fit on the page, and the largest number fits in its column.
const row_height = 8.8

table Column | heading: Str | left: F64 {
  place      | "Place"      | 2.0
  level      | "Level"      | 30.0
  number     | "Puzzle"     | 65.0
  front      | "In front"   | 130.0
  direction  | "Riding"     | 165.0
  length     | "Length"     | 215.0
}

pub fn draw(start: Number, entries: [Entry]) -> Html uses nothing {
  rows = List.filled_by(entries.size, i => row(i + 1, column => cell(column, i + 1, entries[i])))
  body: Html = """
    <g transform="translate({mm(page.left_margin)} 36)" font-size="4.2">
    <g font-weight="bold">{row(0, column => column.heading)}</g>
    {rows}</g>
    """

  page.frame(
    "Answers",
    "This list is for the leader. The keys follow it, in the same order as the sheets.",
    "Set {start}",
    "",
    body,
  )
}

fn cell(column: Column, place: Int, entry: Entry) -> Text {
  solved = entry.solved()
  match column {
    :place => "{place}"
    :level => entry.level().text
    :number => "{solved.number}"
    :front => solved.answer.front.text
    :direction => solved.answer.direction.text
    :length => "{solved.wheelbase} mm"
  }
}

fn row(place: Int, text_in: fn(Column) -> Text) -> Html {
  y = row_height * F64(place)
  cells: List<Html> = Column.all.map(column => """
    <text x="{mm(column.left)}" y="{mm(y)}">{text_in(column)}</text>
    """)

  """
    {cells}<rect y="{mm(y + 2.8)}" width="250" height="0.2" fill="#8a8578"/>

    """
}
