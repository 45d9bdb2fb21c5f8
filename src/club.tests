// Solves puzzles as the science club would, from the printed page alone. It uses none of the
// program's geometry.
import ./geometry { Area, Dot, distance, distance_to_trail }
import ./paper { Mark, Page }

pub data Tracks { a: List<Dot>, b: List<Dot> }
pub data Guess { front: Text, direction: Text }

pub const guesses: List<Guess> = [
  Guess { front: "A", direction: "left to right" },
  Guess { front: "A", direction: "right to left" },
  Guess { front: "B", direction: "left to right" },
  Guess { front: "B", direction: "right to left" },
]

// A disc with a letter on it.
pub data Badge { letter: Text, color: Text, center: Dot }

pub fn badges_on(page: Page) -> List<Badge> {
  var badges = List<Badge>()
  for mark in page.marks {
    if mark.shape is :words(letter, at, _) and (letter == "A" or letter == "B") {
      under = page.marks.last_where(other => other.covers(at)) else panic("the page has no paper")
      :disc(center, _) = under.shape else panic("{letter} isn't on a disc")
      badges.push(Badge { letter, color: under.fill, center })
    }
  }

  badges
}

// The place on the page where a pair of trails is shown, and how much it's reduced.
pub data Picture { area: Area, scale: F64 }

// Returns the page's pictures. The first is the one at full size.
pub fn pictures_on(page: Page) -> List<Picture> {
  var areas = List<Area>()
  for mark in page.marks {
    if mark.shape is :curve(_) { areas.push_unique(mark.window) }
  }

  expect areas[0].width == 250.0 and areas[0].height == 116.0
  areas.map(area => Picture { area, scale: area.width / 250.0 })
}

// Returns where a dot on the page would be in a full-size picture, from its top left corner.
pub fn Picture.locate(self, dot: Dot) -> Dot {
  Dot { x: (dot.x - @area.corner.x) / @scale, y: (dot.y - @area.corner.y) / @scale }
}

// Returns where on the page this picture has a dot of the full-size picture.
pub fn Picture.place(self, dot: Dot) -> Dot {
  Dot { x: @area.corner.x + dot.x * @scale, y: @area.corner.y + dot.y * @scale }
}

pub fn tracks_on(page: Page) -> Tracks { tracks_in(page, pictures_on(page)[0]) }

pub fn tracks_in(page: Page, picture: Picture) -> Tracks {
  trails = page.marks.filter(mark => mark.shape is :curve(_) and mark.window == picture.area)

  // A trail may have several coats, if they have the same points and the same color.
  var distinct = List<(paper.Shape, Text)>()
  for trail in trails { distinct.push_unique((trail.shape, trail.stroke)) }
  expect distinct.size == 2

  // A trail is known by its color, which has to be the same on every disc with its letter.
  badges = badges_on(page)
  [a, b] = ["A", "B"].map(letter => {
    colors = badges.filter(badge => badge.letter == letter).map(badge => badge.color)
    trail = trails.first_where(mark => colors.all(color => color == mark.stroke))
    some(Mark { shape: :curve(dots), .. }) = trail else panic("no trail has {letter}'s color")
    dots.map(dot => picture.locate(dot))
  }) else panic("there are two letters")

  expect a != b
  Tracks { a, b }
}

// Returns the trails that the guess gives to the front wheel and to the rear wheel.
pub fn Tracks.front_and_rear(self, guess: Guess) -> (List<Dot>, List<Dot>) {
  if guess.front == "A" { (@a, @b) } else { (@b, @a) }
}

// Returns a step of 1 mm along the trail at one of its points.
fn heading(trail: [Dot], at: Int, direction: Str) -> Dot {
  (last, next) = if direction == "left to right" {
    (trail[at - 1], trail[at + 1])
  } else {
    (trail[at + 1], trail[at - 1])
  }

  length = distance(last, next)
  Dot { x: (next.x - last.x) / length, y: (next.y - last.y) / length }
}

// Returns where a ruler that's laid along the trail at one of its points reads this length.
pub fn ahead(trail: [Dot], at: Int, direction: Str, length: F64) -> Dot {
  step = heading(trail, at, direction)
  Dot { x: trail[at].x + step.x * length, y: trail[at].y + step.y * length }
}

// Whether a front wheel here is in the picture, and more than `slack` from its trail.
pub fn is_astray(wheel: Dot, front: [Dot], slack: F64) -> Bool {
  is_in_picture = slack < wheel.x < 250.0 - slack and slack < wheel.y < 116.0 - slack
  is_in_picture and distance_to_trail(wheel, front) > slack
}

// Whether a bicycle of this length would somewhere be astray, if the guess were right.
pub fn strays(tracks: Tracks, guess: Guess, length: F64, slack: F64) -> Bool {
  (front, rear) = tracks.front_and_rear(guess)
  for at in 1..rear.size - 1 {
    if is_astray(ahead(rear, at, guess.direction, length), front, slack) { return true }
  }

  false
}

// Returns the guess and whole length that explain the trails to within 0.15 mm. There has to be
// just one such pair.
pub fn only_solution(tracks: Tracks) -> (Guess, Int) {
  var solutions = List<(Guess, Int)>()
  for guess in guesses {
    for length in 0..=100 {
      if not strays(tracks, guess, F64(length), 0.15) { solutions.push((guess, length)) }
    }
  }

  expect solutions.size == 1
  solutions[0]
}

// Returns which of a trail's points are the top or the bottom of a bend.
pub fn bends(trail: [Dot]) -> List<Int> {
  var found = List<Int>()
  for at in 1..trail.size - 1 {
    if (trail[at].y > trail[at - 1].y) != (trail[at + 1].y > trail[at].y) { found.push(at) }
  }

  found
}

// Returns the points that are halfway along the trail from each of these to the next.
pub fn halfway_between(places: [Int]) -> List<Int> {
  List.filled_by(max(places.size - 1, 0), i => (places[i] + places[i + 1]) / 2)
}

// Returns the shortest length that seems to fit the guess, to a club that measures only at these
// points of the rear trail and is content to be 1 mm out.
pub fn length_that_fits(tracks: Tracks, guess: Guess, places: [Int]) -> F64? {
  (front, rear) = tracks.front_and_rear(guess)
  List.filled_by(1001, tenths => F64(tenths) / 10.0).first_where(length => {
    not places.any(at => is_astray(ahead(rear, at, guess.direction, length), front, 1.0))
  })
}

// Whether the trail's 1.3 mm of paint anywhere touches a pass that heads 160 degrees or more away.
pub fn meets_itself_head_on(trail: [Dot]) -> Bool {
  bearings = List.filled_by(trail.size - 1, i => {
    (trail[i + 1].y - trail[i].y).atan2(trail[i + 1].x - trail[i].x).to_degrees()
  })

  for i, one in bearings {
    for j, other in bearings {
      if not 160.0 <= (one - other).abs() <= 200.0 { continue }
      if trail[i..i + 2].any(dot => distance_to_trail(dot, trail[j..j + 2]) <= 1.3) { return true }
    }
  }

  false
}
