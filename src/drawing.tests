// These tests look at both finished pages as they come out of a printer.
import ./club
import ./key_sheet
import ./paper { Color, Dot, Page, contrast }
import ./puzzle
import ./puzzle_sheet

fn printed_pages(number: puzzle.Number) -> List<Page> {
  made = puzzle.make(number)
  [
    paper.print(puzzle_sheet.draw(number, made.tracks).xml()),
    paper.print(key_sheet.draw(made).xml()),
  ]
}

// Whether the mark's ink at this dot is on the page, isn't painted over, and stands out in gray.
fn shows(page: Page, index: Int, ink: Str, dot: Dot) -> Bool {
  top = page.marks.find_last_where(mark => mark.covers(dot)) else return false
  top < index
    and page.marks[index].window.has(dot)
    and contrast(Color(ink), Color(page.marks[top].fill)) > 0.2
}

test "a page fits both A4 and US Letter, sideways and at full size" {
  for page in printed_pages(7) {
    expect page.width + 2.0 * page.margin <= 279.4 and page.height + 2.0 * page.margin <= 210.0
  }
}

test "every word, line and trail can be seen" (number: puzzle.Number) {
  set_time_limit(120s)
  for page in printed_pages(number) {
    for index, mark in page.marks {
      match mark.shape {
        :words(_, at, size) => {
          expect size >= 2.0
          expect shows(page, index, mark.fill, Dot { x: at.x, y: at.y - size / 3.0 })
        }
        :line(_, to) => expect mark.stroke_width >= 0.3 and shows(page, index, mark.stroke, to)
        :curve(dots) => {
          // The key's labels hide a little of each trail.
          expect mark.fill == "none" and not mark.is_dashed and 0.4 <= mark.stroke_width <= 1.5
          expect dots.count(dot => shows(page, index, mark.stroke, dot)) >= dots.size * 2 / 3
        }
        else => {}
      }
    }
  }
}

test "the two paints differ in gray" { expect contrast(Color(paint(:a)), Color(paint(:b))) > 0.3 }

test "each trail has its own letter beside both of its ends" (number: puzzle.Number) {
  set_time_limit(120s)
  for page in printed_pages(number) {
    (picture, tracks) = (club.pictures_on(page)[0], club.tracks_on(page))
    badges = club.badges_on(page)
      .map(badge => club.Badge { ..badge, center: picture.locate(badge.center) })
      .filter(badge => 0.0 < badge.center.y < 116.0)

    expect badges.size == 4
    for (a_end, b_end) in [
      (tracks.a[0], tracks.b[0]),
      (tracks.a[tracks.a.size - 1], tracks.b[tracks.b.size - 1]),
    ] {
      (a_disc, b_disc) = (disc_beside(a_end, "A", badges), disc_beside(b_end, "B", badges))

      // Where the ends are close, both discs are beside both. They're apart, and in the same order.
      expect (a_disc.y - b_disc.y).abs() > 2.0 * letter_radius
      expect (a_disc.y - b_disc.y) * (a_end.y - b_end.y) >= 0.0
    }
  }
}

fn disc_beside(end: Dot, letter: Str, badges: [club.Badge]) -> Dot {
  near = badges.filter(badge => badge.letter == letter and paper.distance(badge.center, end) < 5.5)
  expect near.size == 1
  near[0].center
}

fn disc_color(page: Page, letter: Str) -> Color {
  badge = club.badges_on(page).first_where(badge => badge.letter == letter)
  Color(badge?.color else panic("no disc has {letter} on it"))
}

test "both paints show where the trails run together" {
  (number, left, right) = each((5096, 2.0, 44.0), (600, 112.0, 139.0), (763, 169.0, 189.0))
  for page in printed_pages(number) {
    tracks = club.tracks_on(page)
    for picture in club.pictures_on(page) {
      marks = page.marks[..end_of_paint(page, picture)]
      for (trail, other) in [(tracks.a, disc_color(page, "B")), (tracks.b, disc_color(page, "A"))] {
        for dot in trail.filter(dot => left <= dot.x <= right) {
          expect contrast(paper.color_at(marks, picture.place(dot)), other) > 0.15
        }
      }
    }
  }
}

// Returns how many of the page's marks have been made by the time that a picture's paint is all on.
fn end_of_paint(page: Page, picture: club.Picture) -> Int {
  last = page.marks.find_last_where(mark => mark.shape is :curve(_) and mark.window == picture.area)
  1 + (last else panic("a picture has no paint"))
}
