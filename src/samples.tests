// Draws and prints a number's pages for the tests, and takes a set's file apart.
import ./guided { Guided }
import ./guided_key
import ./guided_sheet
import ./key_sheet
import ./paper { Page }
import ./puzzle { Number }
import ./puzzle_sheet

pub fn with_spots(number: Number) -> Guided {
  guided.make(puzzle.make(number)) else panic("puzzle {number} has no spots")
}

pub fn plain_sheet_source(number: Number) -> Text {
  puzzle_sheet.draw(number, puzzle.make(number).tracks).xml()
}

// Returns none if the number has no spots.
pub fn guided_sheet_source(number: Number) -> Text? {
  marked = try guided.make(puzzle.make(number))
  guided_sheet.draw(number, marked.solved.tracks, marked.markings).xml()
}

pub fn plain_sheet(number: Number) -> Page { paper.print(plain_sheet_source(number)) }

// Returns the sheet and its key.
pub fn plain_pages(number: Number) -> (Page, Page) {
  solved = puzzle.make(number)
  sheet = puzzle_sheet.draw(number, solved.tracks)
  (paper.print(sheet.xml()), paper.print(key_sheet.draw(solved).xml()))
}

// Returns the guided sheet and its key, or none if the number has no spots.
pub fn try_guided_pages(number: Number) -> (Page, Page)? {
  marked = try guided.make(puzzle.make(number))
  sheet = guided_sheet.draw(number, marked.solved.tracks, marked.markings)
  (paper.print(sheet.xml()), paper.print(guided_key.draw(marked).xml()))
}

pub fn guided_pages(number: Number) -> (Page, Page) {
  try_guided_pages(number) else panic("puzzle {number} has no spots")
}

// Returns the source of each page in a set's file.
pub fn pages_in(file: Str) -> List<Text> {
  file.split_text("<section>").list()[1..].map(page => page.cut_text("</section>").0)
}

// Returns the words that a page with this source prints.
pub fn texts_in(source: Str) -> List<Text> { paper.texts_on(paper.print(source)) }

// Takes away the element with this note, which has to be there.
pub fn without_note(source: Str, note: Str) -> Text {
  (before, some(after)) =
    source.cut_text(">{note}</text>") else panic("the page doesn't say {note}")
  before.cut_last('<').0 + after
}
