import ./club
import ./geometry { distance }
import ./paper { Page, prose_on }
import ./samples { plain_sheet }
import ./trail { Trail }

const loop_note_words = "A trail runs back along itself here, so its loop can be followed either way round. Try both ways."

const between_bends = "halfway between one bend and the next"

// Returns a sheet's source without its number, its trails' points, the heights of their letters and
// any note about a loop.
fn fixed_part(number: Number) -> List<Text> {
  var sheet = samples.plain_sheet_source(number).replace("Puzzle {number}", "Puzzle")
  if sheet.contains(loop_note_words) { sheet = samples.without_note(sheet, loop_note_words) }
  sheet.lines().map(line => {
    if line.contains("x=\"-4\"") or line.contains("x=\"254\"") {
      without_value(line, "y")
    } else {
      without_value(line, "points")
    }
  })
}

fn without_value(line: Str, attribute: Str) -> Text {
  (before, some(rest)) = line.cut_text("{attribute}=\"") else return line
  before + (rest.cut('"').1 else panic("{attribute} isn't closed"))
}

// Checks that a club that guessed right notes the bicycle's length wherever it lays its ruler.
fn check_length_turns_up(number: Number) {
  sheet = plain_sheet(number)
  (tracks, noted) = (club.tracks_on(sheet), meetings_to_note(sheet))
  (guess, length) = club.only_solution(tracks)
  (front, rear) = tracks.front_and_rear(guess)
  for at in 1..rear.size - 1 {
    short_of_wheel = club.ahead(rear, at, guess.direction, F64(length) - 3.0)
    expect geometry.crossings(rear[at], short_of_wheel, front) < noted
  }
}

// Returns how many of a ruler's meetings with the other trail the sheet tells the club to note.
fn meetings_to_note(sheet: Page) -> Int {
  prose = prose_on(sheet)
  if prose.contains("note every length") { Int.max_value() } else { 1 }
}

// Returns the guesses that are left to a club that measures only where the sheet tells it to.
fn guesses_left(sheet: Page) -> List<club.Guess> {
  (tracks, prose) = (club.tracks_on(sheet), prose_on(sheet))
  club.guesses.filter(guess => {
    bends = club.bends(tracks.front_and_rear(guess).1)
    places = if prose.contains(between_bends) { bends + club.halfway_between(bends) } else { bends }
    club.length_that_fits(tracks, guess, places) is not none
  })
}

fn check_loop_note(number: Number) {
  sheet = plain_sheet(number)
  tracks = club.tracks_on(sheet)
  expect has_loop_note(sheet) == [tracks.a, tracks.b].any(trail => club.meets_itself_head_on(trail))
}

// Whether the sheet has the note, which has to be there just once and outside the picture.
fn has_loop_note(sheet: Page) -> Bool {
  notes = paper.words_on(sheet).filter(words => words.text == loop_note_words)
  expect notes.size <= 1 and notes.all(note => not club.pictures_on(sheet)[0].area.has(note.at))
  notes.size == 1
}

// A trail that runs to the right, and comes round to stop `gap` above itself, heading this many
// degrees from its first way.
fn hook(gap: F64, degrees: F64) -> Trail {
  (end, angle) = (vec2(100.0, 90.0 - gap), degrees.to_radians())
  bend = end - vec2(angle.cos(), angle.sin()) * 40.0
  Trail.along([
    vec2(0.0, 90.0),
    vec2(200.0, 90.0),
    vec2(200.0, 20.0),
    vec2(bend.x, 20.0),
    bend,
    end,
  ])
}

// A sheet doesn't give its answer away.

test "sheets differ only in their trails" (number: Number) {
  expect fixed_part(number) == fixed_part(0)
}

test "both trails are written from edge to edge, left to right, in even steps" (number: Number) {
  sheet = samples.plain_sheet_source(number)
  expect sheet.count("points=\"0,") == 3  // B has two coats.

  tracks = club.tracks_on(paper.print(sheet))
  for trail in [tracks.a, tracks.b] {
    expect trail[trail.size - 1].x == 250.0
    for i in 1..trail.size { expect distance(trail[i - 1], trail[i]).is_near(1.0, 0.01) }
  }
}

// Its instructions lead to the answer.

test "the sheet offers all four answers, and states the rule that they're judged by" {
  sheet = plain_sheet(7)
  words = paper.words_on(sheet)
  rows = club.badges_on(sheet).filter_map(badge => {
    rest = try words.first_where(each => {
      each.text.starts_with("in front") and distance(each.at, badge.center) < 5.0
    })

    "{badge.letter} {rest.text}"
  })

  expect rows == club.guesses.map(guess => "{guess.front} in front, riding {guess.direction}")
  prose = prose_on(sheet)
  expect prose.contains("A rear wheel can’t steer. It always points straight at the front wheel,")
  expect prose.contains("Measure to the middle of the paint.")
  expect prose.contains("The bicycle is under 100 mm long.")
}

// Leaving out every ruler that never meets the other trail would let one of this puzzle's wrong
// choices come within 5 mm. So the sheet mustn't tell the club to skip those.
test "the sheet lets the club skip only what the ruler test does" {
  sheet = plain_sheet(500_211)
  prose = prose_on(sheet)
  expect prose.contains("Skip a place only if your length would end outside the picture.")

  tracks = club.tracks_on(sheet)
  guess = club.Guess { front: "B", direction: "right to left" }
  for tenth in 80..=100 { expect club.strays(tracks, guess, F64(tenth) / 10.0, 5.0) }
}

test "the bicycle's length is among those noted, everywhere on any sheet" (number: Number) {
  set_time_limit(120s)
  check_length_turns_up(number)
}

test "the bicycle's length is noted even where it's the ruler's third meeting" {
  check_length_turns_up(9)
}

// The numbers are fixed, because on about one sheet in 200 a wrong choice fits at all those places,
// and its puzzle can't be discarded. 413 is the first.
test "a club that measures only where the sheet says is left with just the answer" {
  set_time_limit(120s)
  for number in List.filled_by(200, i => i) + [2514] {
    sheet = plain_sheet(number)
    (answer, _) = club.only_solution(club.tracks_on(sheet))
    expect (number, guesses_left(sheet)) == (number, [answer])
  }
}

// From right to left, the five bends of this puzzle's trail A all read 10 or 11 mm.
test "puzzle 2514 sends the club between the bends too" {
  advice = "Measure at the top or bottom of every bend, and also {between_bends}."
  expect prose_on(plain_sheet(2514)).contains(advice)
}

// It warns of a trail that runs back along itself.

// In 1855 both trails do, and in 2767 only the front one.
test "a sheet says so if a trail runs back along itself" {
  expect has_loop_note(plain_sheet(each(1855, 2767)))
}

test "a sheet with an ordinary loop, or none, has no such note" {
  expect not has_loop_note(plain_sheet(each(2, 2514)))
}

test "a sheet has the note just when its printed paint calls for it" (number: Number) {
  set_time_limit(120s)
  check_loop_note(number)
}

// Few sheets have the note. These are all that come within 2 mm of needing it, from 0 to 2999.
test "so do the sheets that nearly need the note, or only just do" {
  set_time_limit(120s)
  check_loop_note(
    each(142, 247, 428, 733, 889, 1021, 1035, 1246, 1541, 1901, 1984, 2070, 2768, 2804)
  )
}

test "the note needs touching paint within 20 degrees of head-on, in either trail, either way" {
  set_time_limit(120s)
  (gap, touches) = each((0.0, true), (1.29, true), (1.31, false))
  (degrees, is_head_on) =
    each((0.0, false), (90.0, false), (159.9, false), (160.1, true), (180.0, true))
  (hooked, straight) = (hook(gap, degrees), Trail.along([vec2(0.0, 5.0), vec2(250.0, 5.0)]))
  for trail in [hooked, hooked.mirrored()] {
    for tracks in [Tracks { a: trail, b: straight }, Tracks { a: straight, b: trail }] {
      expect has_loop_note(paper.print(draw(0, tracks).xml())) == (touches and is_head_on)
    }
  }
}

test "the note is the same whichever trail runs back, and is all that's added" {
  (both, front_only) = (plain_sheet(1855).marks, plain_sheet(2767).marks)
  [note] = both.filter(mark => mark.shape is :words(text, _, _) and text == loop_note_words) else {
    panic("the sheet has one note")
  }

  expect front_only.has(note)
  expect fixed_part(1855) == fixed_part(0) and fixed_part(2767) == fixed_part(0)
}
