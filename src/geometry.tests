// The tests' own geometry, which is slow and plain. It shares nothing with the program's.

pub data Dot { x: F64, y: F64 }

pub data Area { corner: Dot, width: F64, height: F64 }

pub fn distance(from: Dot, to: Dot) -> F64 { (to.x - from.x).hypot(to.y - from.y) }

pub fn Area.has(self, dot: Dot) -> Bool {
  0.0 <= dot.x - @corner.x <= @width and 0.0 <= dot.y - @corner.y <= @height
}

pub fn middle_of(area: Area) -> Dot {
  Dot { x: area.corner.x + area.width / 2.0, y: area.corner.y + area.height / 2.0 }
}

// Returns dots all over an area.
pub fn dots_in(area: Area) -> List<Dot> {
  List.filled_by(45, i => Dot {
    x: area.corner.x + area.width * F64(i % 9) / 8.0,
    y: area.corner.y + area.height * F64(i / 9) / 4.0,
  })
}

// Returns the distance to the nearest point of the trail, trying every one of its segments.
pub fn distance_to_trail(dot: Dot, trail: [Dot]) -> F64 {
  var nearest = F64.infinity()
  for i in 1..trail.size {
    (dx, dy) = (trail[i].x - trail[i - 1].x, trail[i].y - trail[i - 1].y)
    (x, y) = (dot.x - trail[i - 1].x, dot.y - trail[i - 1].y)
    share = ((x * dx + y * dy) / (dx * dx + dy * dy)).clamp(0.0, 1.0)
    nearest = min(nearest, (x - dx * share).powi(2) + (y - dy * share).powi(2))
  }

  nearest.sqrt()
}

// Returns how many times the straight line from one dot to the other crosses the trail.
pub fn crossings(from: Dot, to: Dot, trail: [Dot]) -> Int {
  var count = 0
  for i in 1..trail.size {
    (start, end) = (trail[i - 1], trail[i])
    if is_left(from, to, start) != is_left(from, to, end) {
      if is_left(start, end, from) != is_left(start, end, to) { count += 1 }
    }
  }

  count
}

fn is_left(from: Dot, to: Dot, dot: Dot) -> Bool {
  (to.x - from.x) * (dot.y - from.y) < (to.y - from.y) * (dot.x - from.x)
}
