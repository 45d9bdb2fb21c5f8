// These tests look at the finished pages as they come out of a printer.
import ./club
import ./geometry { Dot, distance, distance_to_trail }
import ./paper { Color, Page, contrast }
import ./puzzle
import ./samples { plain_pages }

// Whether the mark's ink at this dot is on the page, isn't painted over, and stands out in gray.
fn shows(page: Page, index: Int, ink: Str, dot: Dot) -> Bool {
  top = page.marks.find_last_where(mark => mark.covers(dot)) else return false
  top < index
    and page.marks[index].window.has(dot)
    and contrast(Color(ink), Color(page.marks[top].fill)) > 0.2
}

test "a page fits both A4 and US Letter, sideways and at full size" {
  (sheet, key) = plain_pages(7)
  for page in [sheet, key] {
    expect page.width + 2.0 * page.margin <= 279.4 and page.height + 2.0 * page.margin <= 210.0
  }
}

test "every word, line and trail can be seen" (number: puzzle.Number) {
  set_time_limit(120s)
  (sheet, key) = plain_pages(number)
  var pages: List<Page> = [sheet, key]
  if samples.try_guided_pages(number) is some((guided_sheet, guided_key)) {
    pages += [guided_sheet, guided_key]
  }

  for page in pages {
    for index, mark in page.marks {
      expect mark.stroke_opacity == 1.0 or mark.shape is :curve(_)
      match mark.shape {
        :words(_, at, size) => {
          expect size >= 2.0
          expect shows(page, index, mark.fill, Dot { x: at.x, y: at.y - size / 3.0 })
        }
        :line(from, to) if mark.stroke == "#23262d" => {
          // This is a guide, which is seen between its dot and the marks on its ends.
          between = Dot { x: (from.x + 3.0 * to.x) / 4.0, y: (from.y + 3.0 * to.y) / 4.0 }
          expect mark.stroke_width >= 0.3 and shows(page, index, mark.stroke, between)
        }
        :line(_, to) => expect mark.stroke_width >= 0.3 and shows(page, index, mark.stroke, to)
        :curve(dots) => {
          // The key's labels hide a little of each trail.
          expect mark.fill == "none" and not mark.is_dashed and 0.4 <= mark.stroke_width <= 1.5
          expect dots.count(dot => shows(page, index, mark.stroke, dot)) >= dots.size * 2 / 3
        }
        else => {}
      }
    }
  }
}

test "the two paints differ in gray" { expect contrast(Color(paint(:a)), Color(paint(:b))) > 0.3 }

test "each trail has its own letter beside both of its ends" (number: puzzle.Number) {
  set_time_limit(120s)
  (sheet, key) = plain_pages(number)
  for page in [sheet, key] {
    (picture, tracks) = (club.pictures_on(page)[0], club.tracks_on(page))
    badges = club.badges_on(page)
      .map(badge => club.Badge { ..badge, center: picture.locate(badge.center) })
      .filter(badge => 0.0 < badge.center.y < 116.0)

    expect badges.size == 4
    for (a_end, b_end) in [
      (tracks.a[0], tracks.b[0]),
      (tracks.a[tracks.a.size - 1], tracks.b[tracks.b.size - 1]),
    ] {
      (a_disc, b_disc) = (disc_beside(a_end, "A", badges), disc_beside(b_end, "B", badges))

      // Where the ends are close, both discs are beside both. They're apart, and in the same order.
      expect (a_disc.y - b_disc.y).abs() > 2.0 * letter_radius
      expect (a_disc.y - b_disc.y) * (a_end.y - b_end.y) >= 0.0
    }
  }
}

fn disc_beside(end: Dot, letter: Str, badges: [club.Badge]) -> Dot {
  near = badges.filter(badge => badge.letter == letter and distance(badge.center, end) < 5.5)
  expect near.size == 1
  near[0].center
}

fn disc_color(page: Page, letter: Str) -> Color {
  badge = club.badges_on(page).first_where(badge => badge.letter == letter)
  Color(badge?.color else panic("no disc has {letter} on it"))
}

test "both paints show where the trails run together" {
  (number, left, right) = each((5096, 2.0, 44.0), (600, 112.0, 139.0), (763, 169.0, 189.0))
  (sheet, key) = plain_pages(number)
  for page in [sheet, key] {
    tracks = club.tracks_on(page)
    for picture in club.pictures_on(page) {
      marks = page.marks[..end_of_paint(page, picture)]
      for (trail, other) in [(tracks.a, disc_color(page, "B")), (tracks.b, disc_color(page, "A"))] {
        for dot in trail.filter(dot => left <= dot.x <= right) {
          expect contrast(paper.color_at(marks, picture.place(dot)), other) > 0.15
        }
      }
    }
  }
}

// Returns how many of the page's marks have been made by the time that a picture's paint is all on.
fn end_of_paint(page: Page, picture: club.Picture) -> Int {
  last = page.marks.find_last_where(mark => mark.shape is :curve(_) and mark.window == picture.area)
  1 + (last else panic("a picture has no paint"))
}

// What the paper looks like with no paint on it, with either paint alone, and with both.
data Looks { ground: Color, a: Color, b: Color, both: Color }

// Reads the looks from one sheet. Every other picture has to match them, whatever its answer is.
fn sample_looks() -> Looks {
  sheet = samples.plain_sheet(5096)
  (picture, tracks) = (club.pictures_on(sheet)[0], club.tracks_on(sheet))
  shared_dot = tracks.a.first_where(dot => distance_to_trail(dot, tracks.b) < 0.1)
    else panic("the trails never meet")

  Looks {
    ground: paper.color_at(sheet.marks, picture.place(Dot { x: 1.0, y: 1.0 })),
    a: disc_color(sheet, "A"),
    b: disc_color(sheet, "B"),
    both: paper.color_at(sheet.marks, picture.place(shared_dot)),
  }
}

// Returns how a dot should look, which depends only on whose 1.3 mm of paint it's in.
fn Looks.at(self, dot: Dot, tracks: club.Tracks) -> Color {
  is_in_a = distance_to_trail(dot, tracks.a) < 0.65
  is_in_b = distance_to_trail(dot, tracks.b) < 0.65
  match (is_in_a, is_in_b) {
    (false, false) => @ground
    (true, false) => @a
    (false, true) => @b
    (true, true) => @both
  }
}

// Returns dots all along a trail: on its middle, and just inside and outside each edge.
fn dots_across(trail: [Dot]) -> List<Dot> {
  var dots = List<Dot>()
  for at in 1..trail.size - 1 {
    for offset in [-0.7, -0.6, 0.0, 0.6, 0.7] {
      (middle, ahead) = (trail[at], club.ahead(trail, at, "left to right", offset))
      dots.push(Dot { x: middle.x + (ahead.y - middle.y), y: middle.y - (ahead.x - middle.x) })
    }
  }

  dots.filter(dot => 0.0 < dot.x < 250.0)
}

fn check_looks(number: puzzle.Number) {
  (sheet, key) = plain_pages(number)
  (looks, tracks) = (sample_looks(), club.tracks_on(sheet))
  dots = dots_across(tracks.a) + dots_across(tracks.b)
  wanted = dots.map(dot => looks.at(dot, tracks))
  for page in [sheet, key] {
    for picture in club.pictures_on(page) {
      marks = page.marks[..end_of_paint(page, picture)]
      for i, dot in dots {
        expect paper.color_at(marks, picture.place(dot)) == wanted[i]
      }
    }
  }
}

test "an overlap is unlike either paint and the ground, even in gray, and favors neither trail" {
  Looks { ground, a, b, both } = sample_looks()
  for other in [ground, a, b] { expect contrast(both, other) > 0.15 }
  expect contrast(both, a).is_near(contrast(both, b), 0.01)
}

test "a place's color tells which paints are on it, and nothing else" (number: puzzle.Number) {
  set_time_limit(120s)
  check_looks(number)
}

// Both of 763's trails cross themselves, and each other, in a loop.
test "the colors hold along a shared stretch, at a crossing and where a trail crosses itself" {
  check_looks(each(5096, 600, 763))
}

test "the key's arrows, dots and labels lie over the paint" (number: puzzle.Number) {
  set_time_limit(120s)
  key = plain_pages(number).1
  for picture in club.pictures_on(key) {
    for mark in key.marks[..end_of_paint(key, picture)] {
      match mark.shape {
        :line(at, _) | :disc(at, _) | :words(_, at, _) => expect not picture.area.has(at)
        :polygon(corners) => expect not picture.area.has(corners[0])
        :box(area) => expect area == picture.area or not picture.area.has(area.corner)
        :curve(_) => {}
      }
    }
  }
}
