// The sheet that a beginner gets. It's drawn from the trails and the spots alone, so it can't show
// the answer.
import markup
import ./drawing { mm }
import ./guided { Markings }
import ./guided_drawing
import ./puzzle { Number }
import ./puzzle_sheet
import ./ruler { Tracks }

pub fn draw(number: Number, tracks: Tracks, markings: Markings, set_note: Str = "") -> Html
    uses nothing {
  body: Html = """
    <g transform="translate({mm(drawing.picture_left)} {mm(drawing.picture_top)})">
    {guided_drawing.picture(tracks, markings)}</g>
    <g transform="translate(14.5 153)">{puzzle_sheet.diagram}</g>
    <g transform="translate(63 153)">{instructions()}</g>
    <g transform="translate(164 153)"><text font-size="4.2" font-weight="bold">Your readings</text>
    {guided_drawing.empty_table()}<text y="48">The bicycle is ________ mm long.</text></g>
    """

  puzzle_sheet.page(number, set_note, body)
}

fn instructions() -> Html {
  """
    <text font-size="4.2" font-weight="bold">The ruler test</text>
    <g font-size="3.3">
    <text y="6.5">A rear wheel can’t steer. It always points straight at the front</text>
    <text y="11">wheel, which is always the same distance ahead.</text>
    <text y="17.5">For each cell, lay a ruler along that spot’s thin guide, with 0 on</text>
    <text y="22">the dot. Follow it out through the row’s mark: the square for</text>
    <text y="26.5">left to right, or the ring for right to left, even in a loop.</text>
    <text y="33">Write how far it is to the first meeting with the other trail, in</text>
    <text y="37.5">whole millimeters, to the middle of the paint. Write “miss” if</text>
    <text y="42">the ruler leaves the picture or passes {ruler.ruler_length} mm first.</text>
    <text y="48">Tick the row with four equal lengths. A miss isn’t a length.</text>
    </g>
    """
}
