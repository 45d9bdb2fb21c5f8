// Puts a set's pages in one HTML file, which a browser prints one page to a sheet.
import markup
import ./answer_list
import ./guided { Guided }
import ./guided_key
import ./guided_sheet
import ./key_sheet
import ./puzzle { Number }
import ./puzzle_set { Entry }
import ./puzzle_sheet

// Each page brings the rule that turns the paper sideways and takes away its margins.
const style: Html = embed "set_style.html"

// The file that the club gets. A worked example comes first, and isn't counted in the notes.
pub fn sheets(start: Number, entries: [Entry], example: Guided? = none) -> Html uses nothing {
  var pages = List.filled_by(entries.size, i => sheet(entries[i], note(start, i, entries.size)))
  if example is some(marked) {
    pages.insert(0, guided_key.draw(marked, "Set {start}, worked example"))
  }

  document("Which way did it ride? (Set {start})", pages)
}

// The file that the leader gets.
pub fn answers(start: Number, entries: [Entry]) -> Html uses nothing {
  pages = List.filled_by(entries.size, i => key(entries[i], note(start, i, entries.size)))
  document("Answers (Set {start})", [answer_list.draw(start, entries)] + pages)
}

fn note(start: Number, index: Int, count: Int) -> Text { "Set {start}, {index + 1} of {count}" }

fn sheet(entry: Entry, set_note: Str) -> Html {
  (number, tracks) = (entry.solved().number, entry.solved().tracks)
  match entry {
    :guided(marked) => guided_sheet.draw(number, tracks, marked.markings, set_note)
    :plain(_) | :looped(_) => puzzle_sheet.draw(number, tracks, set_note)
  }
}

fn key(entry: Entry, set_note: Str) -> Html {
  match entry {
    :guided(marked) => guided_key.draw(marked, set_note)
    :plain(solved) | :looped(solved) => key_sheet.draw(solved, set_note)
  }
}

fn document(title: Str, pages: [Html]) -> Html {
  sections: List<Html> = pages.map(page => "<section>{page}</section>\n")
  """
    <!doctype html>
    <html lang="en">
    <head>
    <meta charset="utf-8">
    <title>{title}</title>
    {style}</head>
    <body>
    {sections}</body>
    </html>

    """
}
