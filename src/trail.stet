// A paint trail as it's printed: cropped to the picture, with no trace of which wheel left it.
import vectors { vec2 }
import ./ride { Point, Ride }

// The picture's size in millimeters. Its origin is at the top left.
pub const picture_width = 250.0
pub const picture_height = 116.0

// A trail's points run along the middle of its paint.
pub const paint_width = 1.3

// How close a trail may come to the top or the bottom of the picture.
const top_and_bottom_margin = 7.0

// Neighboring points of a trail are at most this far apart.
const spacing = 1.0

// A pass runs back along another if it heads within this many degrees of the opposite way.
const head_on_degrees = 20.0

// The points run from the picture's left edge to its right edge, whichever way the rider went. They
// are evenly spaced, since the spacing of a ride's own points would show which wheel was in front.
pub type Trail { pub readonly points: List<Point> } where points.size >= 3

pub data Cropped { rear: Trail, front: Trail }

// Cuts the picture out of the middle of a ride. Returns none unless both trails cross it once from
// side to side, and stay clear of its top and bottom.
pub fn crop(ride: Ride) -> Cropped? {
  left = ride.rear[ride.rear.size / 2].x - picture_width / 2.0
  rear = try cut_between(ride.rear, left, left + picture_width)
  front = try cut_between(ride.front, left, left + picture_width)

  heights = (rear + front).map(point => point.y)
  top = try heights.min()
  bottom = try heights.max()
  if bottom - top > picture_height - 2.0 * top_and_bottom_margin { return none }

  corner = vec2(left, (top + bottom - picture_height) / 2.0)
  Cropped {
    rear: Trail.along(rear.map(point => point - corner)),
    front: Trail.along(front.map(point => point - corner)),
  }
}

// Returns the part of the path between two upright lines, or none unless it crosses each just once.
fn cut_between(path: [Point], left: F64, right: F64) -> List<Point>? {
  first = try path.find_where(point => point.x > left)
  last = try path.find_last_where(point => point.x < right)
  if first == 0 or last == path.size - 1 or first > last { return none }

  inside = path[first..last + 1]
  if not inside.all(point => left < point.x < right) { return none }

  var part: List<Point> = [point_at_x(path[first - 1], path[first], left)]
  part.extend(inside)
  part.push(point_at_x(path[last], path[last + 1], right))
  part
}

fn point_at_x(from: Point, to: Point, x: F64) -> Point {
  vec2(x, from.mix(to, (x - from.x) / (to.x - from.x)).y)
}

// Lays evenly spaced points along a path that runs from left to right.
pub fn Trail.along(path: [Point]) -> Trail {
  require path.size >= 2

  var distances: List<F64> = [0.0]
  for i in 1..path.size {
    distances.push(distances[i - 1] + (path[i] - path[i - 1]).length())
  }

  length = distances[path.size - 1]
  gap_count = (length / spacing).ceil().to_int() else panic("a path's length is finite")
  var points: List<Point> = [path[0]]
  for gap in 1..gap_count {
    distance = length * F64(gap) / F64(gap_count)
    next = distances.partition_point(each => each < distance)
    share = (distance - distances[next - 1]) / (distances[next] - distances[next - 1])
    points.push(path[next - 1].mix(path[next], share))
  }

  points.push(path[path.size - 1])
  Trail { points }
}

// Swaps left and right, which turns a ride to the right into one to the left.
pub fn Trail.mirrored(self) -> Trail {
  Trail { points: @points.reversed().map(point => vec2(picture_width - point.x, point.y)) }
}

// Returns the unit vector along the trail at an inner point, toward the trail's right-hand end.
pub fn Trail.tangent(self, at: Int) -> Point {
  require 1 <= at < @points.size - 1

  (@points[at + 1] - @points[at - 1]).normalize() else panic("a trail never doubles back")
}

pub fn Trail.distance_to(self, point: Point) -> F64 {
  // A rough first answer lets the search below skip most of the trail.
  var nearest = F64.infinity()
  for at in 0..@points.size by 16 { nearest = min(nearest, (@points[at] - point).length()) }

  var at = 0
  while at < @points.size - 1 {
    // The trail needs at least this many steps to come any nearer than `nearest`.
    steps_away = ((@points[at] - point).length() - nearest) / spacing
    if steps_away.to_int(1, @points.size) is some(steps) {
      at += steps
    } else {
      nearest = min(nearest, distance_to_segment(point, @points[at], @points[at + 1]))
      at += 1
    }
  }

  nearest
}

// Returns the piece of the trail that runs this many steps each way from its point nearest
// `middle`.
pub fn Trail.around(self, middle: Point, steps: Int) -> Trail {
  require steps >= 2

  at = @points.find_min_by(point => (point - middle).length()) else panic("a trail has points")
  Trail { points: copy @points[max(at - steps, 0)..min(at + steps + 1, @points.size)] }
}

// Where a ray meets a trail: how far along the ray, and at how many degrees, from 0 to 90.
pub data Crossing { distance: F64, angle: F64 }

// Returns the first place where the ray meets the trail. `toward` is a unit vector.
pub fn Trail.first_crossing(self, from: Point, toward: Point) -> Crossing? {
  var crossings = List<Crossing>()
  for at in 1..@points.size {
    (start, end) = (@points[at - 1] - from, @points[at] - from)
    (start_side, end_side) = (toward.cross(start), toward.cross(end))
    if (start_side < 0.0) == (end_side < 0.0) { continue }

    distance = toward.dot(start.mix(end, start_side / (start_side - end_side)))
    angle = (end_side - start_side).abs().atan2(toward.dot(end - start).abs()).to_degrees()
    if distance >= 0.0 { crossings.push(Crossing { distance, angle }) }
  }

  crossings.min_by(crossing => crossing.distance)
}

pub fn Trail.crosses_itself(self) -> Bool {
  for late in 3..@points.size {
    for early in 1..late - 1 {
      (a, b, c, d) = (@points[early - 1], @points[early], @points[late - 1], @points[late])
      if separates(a, b, c, d) and separates(c, d, a, b) { return true }
    }
  }

  false
}

// Whether the paint anywhere touches another pass of the trail that heads nearly the opposite way.
// The two passes then look like one line that forks at each end.
pub fn Trail.runs_back_along_itself(self) -> Bool {
  for one in 1..@points.size {
    for other in 1..@points.size {
      (a, b, c, d) = (@points[one - 1], @points[one], @points[other - 1], @points[other])
      if (a - c).length() > paint_width + 2.0 * spacing { continue }

      // Steps are so short that if two cross, their ends touch too. Each pair comes in both orders.
      gap = min(distance_to_segment(a, c, d), distance_to_segment(b, c, d))
      if gap <= paint_width and degrees_between(b - a, c - d) <= head_on_degrees { return true }
    }
  }

  false
}

fn degrees_between(one: Point, other: Point) -> F64 {
  one.cross(other).abs().atan2(one.dot(other)).to_degrees()
}

// Whether the line through `from` and `to` passes between the other two points.
fn separates(from: Point, to: Point, one: Point, other: Point) -> Bool {
  ((to - from).cross(one - from) < 0.0) != ((to - from).cross(other - from) < 0.0)
}

pub fn distance_to_segment(point: Point, from: Point, to: Point) -> F64 {
  share = (point - from).dot(to - from) / (to - from).length_squared()
  (point - from.mix(to, share.clamp(0.0, 1.0))).length()
}

// Returns how far inside the picture a point is, or 0 if it's outside.
pub fn distance_to_edge(point: Point) -> F64 {
  max(0.0, min(min(point.x, picture_width - point.x), min(point.y, picture_height - point.y)))
}
