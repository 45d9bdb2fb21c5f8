// The sheet that the club gets. It's drawn from the trails alone, so it can't show the answer.
import markup
import vectors { vec2 }
import ./drawing { mm }
import ./page { below_picture, left_margin }
import ./puzzle { Number }
import ./ruler { Choice, Tracks, choices }

pub fn draw(number: Number, tracks: Tracks, set_note: Str = "") -> Html uses nothing {
  body: Html = """
    {page.large_picture(tracks)}{loop_note(tracks)}
    {page.place(left_margin, below_picture, drawing.bicycle_diagram())}
    {page.place(72.0, below_picture, instructions())}
    {page.place(202.0, below_picture, answer_form())}
    """

  page.sheet(number, set_note, body)
}

// It's the same for either trail, so that it doesn't tell which is the rear wheel's.
fn loop_note(tracks: Tracks) -> Html {
  if not tracks.a.runs_back_along_itself() and not tracks.b.runs_back_along_itself() { return "" }
  """
    <text x="14.5" y="147.2" font-size="3.3" font-weight="bold">A trail runs back along itself here, so its loop can be followed either way round. Try both ways.</text>
    """
}

fn instructions() -> Html {
  """
    <text font-size="4.2" font-weight="bold">The ruler test</text>
    <text y="6.5">A rear wheel can’t steer. It always points straight at the front wheel,</text>
    <text y="11">which is always the same distance ahead.</text>
    <text y="17.5">Guess the rear trail and the direction. Lay a ruler the way that trail</text>
    <text y="22">is heading, and measure from there to the other trail. Measure at the top</text>
    <text y="26.5">or bottom of every bend, and also halfway between one bend and the next.</text>
    <text y="31">If you guessed right, the same length turns up every time.</text>
    <text y="37.5">If the ruler meets the other trail more than once, note every length.</text>
    <text y="42">Skip a place only if your length would end outside the picture.</text>
    <text y="46.5">Measure to the middle of the paint. The bicycle is under {ruler.ruler_length} mm long.</text>
    """
}

fn answer_form() -> Html {
  rows = List.filled_by(choices.size, i => answer_row(choices[i], 6.5 + 7.5 * F64(i)))
  """
    <text font-size="4.2" font-weight="bold">Your answer</text>
    {rows}<text y="41">The bicycle is ________ mm long.</text>
    """
}

fn answer_row(choice: Choice, y: F64) -> Html {
  """
    {drawing.tick_box(none, y - drawing.tick_box_side / 2.0)}
    {drawing.letter_disc(choice.front, vec2(9.5, y))}<text x="14" y="{mm(y + 1.3)}">in front, riding {choice.direction.text}</text>

    """
}
