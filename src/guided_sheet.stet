// The sheet that a beginner gets. It's drawn from the trails and the spots alone, so it can't show
// the answer.
import markup
import ./drawing
import ./guided { Markings }
import ./guided_drawing
import ./page { below_picture, left_margin }
import ./puzzle { Number }
import ./ruler { Tracks }

pub fn draw(number: Number, tracks: Tracks, markings: Markings, set_note: Str = "") -> Html
    uses nothing {
  body: Html = """
    {page.large_picture(tracks, guided_drawing.guides_and_names(tracks, markings))}
    {page.place(left_margin, below_picture, drawing.bicycle_diagram())}
    {page.place(63.0, below_picture, instructions())}
    {guided_drawing.readings_table("Your readings", filled_rows: [], length: "________")}
    """

  page.sheet(number, set_note, body)
}

fn instructions() -> Html {
  """
    <text font-size="4.2" font-weight="bold">The ruler test</text>
    <g font-size="3.3">
    <text y="6.5">A rear wheel can’t steer. It always points straight at the front</text>
    <text y="11">wheel, which is always the same distance ahead.</text>
    <text y="17.5">For each cell, lay a ruler along that spot’s thin guide, with 0 on</text>
    <text y="22">the dot. Follow it out through the row’s mark: the square for</text>
    <text y="26.5">left to right, or the ring for right to left, even in a loop.</text>
    <text y="33">Write how far it is to the first meeting with the other trail, in</text>
    <text y="37.5">whole millimeters, to the middle of the paint. Write “miss” if</text>
    <text y="42">the ruler leaves the picture or passes {ruler.ruler_length} mm first.</text>
    <text y="48">Tick the row with four equal lengths. A miss isn’t a length.</text>
    </g>
    """
}
