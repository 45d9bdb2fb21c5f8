import ./guided { Guided }
import ./key_reader
import ./paper

fn pages_in(file: Html) -> List<Text> {
  file.text().split_text("<section>").list()[1..].map(page => page.cut_text("</section>").0)
}

fn words_on(page: Str) -> List<Text> {
  key_reader.words_on(paper.print(page)).map(each => each.text)
}

// Takes away the element with this note, which has to be there.
fn without_note(page: Str, set_note: Str) -> Text {
  (before, some(after)) = page.cut_text(">{set_note}</text>") else panic("no page has {set_note}")
  before.cut_last('<').0 + after
}

fn with_spots(number: Number) -> Guided {
  guided.make(puzzle.make(number)) else panic("puzzle {number} has no spots")
}

test "each page of set 7 is its puzzle's own sheet, with a note" {
  pages = pages_in(sheets(7, puzzle_set.choose(7, 2)))
  expect pages.size == 6
  expect words_on(pages[2]).has("Puzzle 12") and words_on(pages[2]).has("Set 7, 3 of 6")
  for i, number in [7, 8, 12, 13, 9, 10] {
    tracks = puzzle.make(number).tracks
    own = if i < 2 {
      guided_sheet.draw(number, tracks, with_spots(number).markings)
    } else {
      puzzle_sheet.draw(number, tracks)
    }

    expect without_note(pages[i], "Set 7, {i + 1} of 6") == own.xml()
  }
}

fn around_pages(start: Number) -> Text {
  file = sheets(start, puzzle_set.choose(start, 1))
  var rest: Text = file.text()
  for page in pages_in(file) { rest = rest.replace(page, "") }
  rest.replace("Set {start}", "Set")
}

test "apart from its sheets, a set's source has only its number" (start: Number) {
  set_time_limit(300s)
  expect around_pages(start) == around_pages(7)
}
