// Solves puzzles as the science club would, from the SVG text alone. It uses none of the program's
// geometry, and its own is slow and plain.

pub data Dot { x: F64, y: F64 }

pub data Tracks { a: List<Dot>, b: List<Dot> }
pub data Guess { front: Text, direction: Text }

pub const guesses: List<Guess> = [
  Guess { front: "A", direction: "left to right" },
  Guess { front: "A", direction: "right to left" },
  Guess { front: "B", direction: "left to right" },
  Guess { front: "B", direction: "right to left" },
]

// A line in the key, and the number on its label.
pub data Drawn { from: Dot, to: Dot, label: Int }

fn between(text: Str, before: Str, after: Str) -> Str {
  rest = text.cut_text(before).1 else panic("the page has no {before}")
  rest.cut_text(after).0
}

fn number(text: Str) -> F64 { text.to_float() else panic("{text} isn't a number") }

pub fn tracks_on(page: Str) -> Tracks { Tracks { a: trail_on(page, "A"), b: trail_on(page, "B") } }

fn trail_on(page: Str, letter: Str) -> List<Dot> {
  element = between(page, "class=\"trail-{letter.lower_ascii()}\"", "/>")
  between(element, "points=\"", "\"").split(' ').map(pair => {
    (x, some(y)) = pair.cut(',') else panic("{pair} isn't a point")
    Dot { x: number(x), y: number(y) }
  })
}

pub fn lines_on(key: Str, group: Str) -> List<Drawn> {
  parts = between(key, "<g id=\"{group}\">", "</g></g>").split_text("<line").list()
  parts[1..].map(part => Drawn {
    from: Dot { x: attribute(part, "x1"), y: attribute(part, "y1") },
    to: Dot { x: attribute(part, "x2"), y: attribute(part, "y2") },
    label: between(between(part, "<text", "/text>"), ">", "<").to_int() else panic("no label"),
  })
}

fn attribute(element: Str, name: Str) -> F64 { number(between(element, " {name}=\"", "\"")) }

pub fn distance(from: Dot, to: Dot) -> F64 { (to.x - from.x).hypot(to.y - from.y) }

// Returns a step of 1 mm along the trail at one of its points.
pub fn heading(trail: [Dot], at: Int, direction: Str) -> Dot {
  (behind, ahead) = if direction == "left to right" {
    (trail[at - 1], trail[at + 1])
  } else {
    (trail[at + 1], trail[at - 1])
  }

  length = distance(behind, ahead)
  Dot { x: (ahead.x - behind.x) / length, y: (ahead.y - behind.y) / length }
}

// Returns the distance to the nearest point of the trail, trying every one of its segments.
pub fn distance_to_trail(dot: Dot, trail: [Dot]) -> F64 {
  var nearest = F64.infinity()
  for i in 1..trail.size {
    (dx, dy) = (trail[i].x - trail[i - 1].x, trail[i].y - trail[i - 1].y)
    (x, y) = (dot.x - trail[i - 1].x, dot.y - trail[i - 1].y)
    share = ((x * dx + y * dy) / (dx * dx + dy * dy)).clamp(0.0, 1.0)
    nearest = min(nearest, (x - dx * share).powi(2) + (y - dy * share).powi(2))
  }

  nearest.sqrt()
}

// Whether a bicycle of this length would somewhere have its front wheel in the picture, and more
// than `slack` from the trail that the guess gives it.
pub fn strays(tracks: Tracks, guess: Guess, length: F64, slack: F64) -> Bool {
  (front, rear) = if guess.front == "A" { (tracks.a, tracks.b) } else { (tracks.b, tracks.a) }
  for at in 1..rear.size - 1 {
    step = heading(rear, at, guess.direction)
    wheel = Dot { x: rear[at].x + step.x * length, y: rear[at].y + step.y * length }
    is_in_picture = slack < wheel.x < 250.0 - slack and slack < wheel.y < 116.0 - slack
    if is_in_picture and distance_to_trail(wheel, front) > slack { return true }
  }

  false
}

// Returns each guess and whole length that explains the trails to within 0.15 mm.
pub fn solve(tracks: Tracks) -> List<(Guess, Int)> {
  var solutions = List<(Guess, Int)>()
  for guess in guesses {
    for length in 0..=100 {
      if not strays(tracks, guess, F64(length), 0.15) { solutions.push((guess, length)) }
    }
  }

  solutions
}
