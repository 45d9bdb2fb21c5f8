import ./beginner
import ./paper
import ./samples { pages_in, texts_in, with_spots, without_note }

test "each page of set 7 is its puzzle's own sheet, with a note" {
  pages = pages_in(sheets(7, puzzle_set.choose(7, 2)).text())
  expect pages.size == 6
  expect texts_in(pages[2]).has("Puzzle 12") and texts_in(pages[2]).has("Set 7, 3 of 6")
  for i, number in [7, 8, 12, 13, 9, 10] {
    tracks = puzzle.make(number).tracks
    own = if i < 2 {
      guided_sheet.draw(number, tracks, with_spots(number).markings)
    } else {
      puzzle_sheet.draw(number, tracks)
    }

    expect without_note(pages[i], "Set 7, {i + 1} of 6") == own.xml()
  }
}

test "a worked example is its puzzle's guided key, and the rest of the file is as it was" {
  entries = puzzle_set.choose(7, 2)
  file = sheets(7, entries, with_spots(1))
  first = pages_in(file.text())[0]
  expect without_note(first, "Set 7, worked example") == guided_key.draw(with_spots(1)).xml()
  expect file.text().replace("<section>{first}</section>\n", "") == sheets(7, entries).text()
}

test "a ruler on the printed example reads what its table says" {
  (number, length) = each((1, 28), (2, 27), (500, 32))
  page = paper.print(pages_in(sheets(7, puzzle_set.choose(7, 1), with_spots(number)).text())[0])
  rows = beginner.table_on(page)
  expect beginner.fill_in(page) == rows
  expect rows.filter(row => row.is_ticked).map(row => row.lengths()) == [List.filled(4, length)]
}

test "only a plain sheet says that a trail runs back along itself" {
  set_time_limit(120s)
  (entries, marked) = (puzzle_set.choose(1855, 2), with_spots(2767))
  pages = pages_in(sheets(1855, entries, marked).text())
    + pages_in(answers(1855, entries).text())
    + [guided_sheet.draw(2767, marked.solved.tracks, marked.markings).xml()]

  noted = pages.filter(page => page.contains("runs back along itself"))
  expect noted.map(page => texts_in(page)[2..4].join(" | ")) == ["Puzzle 1855 | Set 1855, 5 of 6"]
}

fn around_pages(start: Number) -> Text {
  file = sheets(start, puzzle_set.choose(start, 1))
  var rest: Text = file.text()
  for page in pages_in(file.text()) { rest = rest.replace(page, "") }
  rest.replace("Set {start}", "Set")
}

test "apart from its sheets, a set's source has only its number" (start: Number) {
  set_time_limit(300s)
  expect around_pages(start) == around_pages(7)
}

// Returns the lines of the list as they're printed, from the top.
fn listed(page: Str) -> List<Text> {
  words = paper.words_on(paper.print(page)).filter(each => each.at.y > 30.0)
  expect words.all(each => each.at.y < 200.0)

  var lines = List<Text>()
  for line in words.sorted_by(each => (each.at.y, each.at.x)).chunks_by(each => each.at.y) {
    lines.push(line.map(each => each.text).join(" | "))
  }

  lines
}

test "the answers to set 7 are a list, and then each puzzle's own key with its sheet's note" {
  pages = pages_in(answers(7, puzzle_set.choose(7, 2)).text())
  expect pages.size == 7
  expect listed(pages[0]) == [
    "Place | Level | Puzzle | In front | Riding | Length",
    "1 | guided | 7 | B | left to right | 29 mm",
    "2 | guided | 8 | B | right to left | 33 mm",
    "3 | plain | 12 | A | right to left | 34 mm",
    "4 | plain | 13 | A | right to left | 27 mm",
    "5 | loop | 9 | A | left to right | 34 mm",
    "6 | loop | 10 | B | left to right | 24 mm",
  ]

  for i, number in [7, 8, 12, 13, 9, 10] {
    own = if i < 2 {
      guided_key.draw(with_spots(number))
    } else {
      key_sheet.draw(puzzle.make(number))
    }

    expect without_note(pages[i + 1], "Set 7, {i + 1} of 6") == own.xml()
  }
}

test "the largest set's list fits its page, and its keys match its sheets" {
  set_time_limit(120s)
  entries = puzzle_set.choose(0, 6)
  (handed_out, kept) = (pages_in(sheets(0, entries).text()), pages_in(answers(0, entries).text()))
  lines = listed(kept[0])
  expect handed_out.size == 18 and kept.size == 19 and lines.size == 19
  for i, number in [1, 4, 5, 6, 7, 8, 12, 13, 14, 16, 17, 20, 0, 2, 3, 9, 10, 11] {
    level = ["guided", "plain", "loop"][i / 6]
    expect lines[i + 1].starts_with("{i + 1} | {level} | {number} | ")
    expect texts_in(handed_out[i])[2..4] == ["Puzzle {number}", "Set 0, {i + 1} of 18"]
    expect texts_in(kept[i + 1])[2..4] == ["Key to puzzle {number}", "Set 0, {i + 1} of 18"]
  }
}
