import random

// Returns the trails of the seed's first ride that fits in the picture.
fn first_cropped(seed: Int, route: ride.Route) -> Cropped {
  var rng = random.new(seed)
  loop {
    if ride.invent(edit rng, route) is some(whole) and crop(whole) is some(cropped) {
      return cropped
    }
  }
}

// A ride along straight lines between these corners, with the front wheel on the same path.
fn ride_through(corners: [Point]) -> Ride {
  Ride { wheelbase: 30, rear: copy corners, front: copy corners }
}

test "a trail runs from the left edge to the right edge in even steps" (
  seed: Int,
  route: ride.Route,
) {
  cropped = first_cropped(seed, route)
  for trail in [cropped.rear, cropped.front, cropped.rear.mirrored(), cropped.front.mirrored()] {
    points = trail.points
    expect points[0].x.is_near(0.0, 1e-9) and points[points.size - 1].x.is_near(250.0, 1e-9)
    expect points[1..points.size - 1].all(point => 0.0 < point.x < 250.0)
    expect points.all(point => 6.99 < point.y < 109.01)
    for i in 1..points.size { expect 0.99 < (points[i] - points[i - 1]).length() <= 1.0 }
  }
}

// Mirroring happens after the points are laid, so any difference here would show the direction.
test "a trail has the same points whichever end they're laid from" (seed: Int, route: ride.Route) {
  path = first_cropped(seed, route).front
  (laid_first, mirrored_first) =
    (Trail.along(path.points).mirrored(), Trail.along(path.mirrored().points))
  expect laid_first.points.size == mirrored_first.points.size
  for i, point in laid_first.points { expect (point - mirrored_first.points[i]).length() < 1e-9 }
}

test "a ride is only cropped if it crosses the picture once, with its ends outside" {
  (start, middle, end) = (vec2(-200.0, 0.0), vec2(0.0, 0.0), vec2(200.0, 0.0))
  expect crop(ride_through([start, middle, end])) is not none

  expect crop(ride_through([vec2(-100.0, 0.0), middle, end])) is none
  expect crop(ride_through([start, middle, vec2(100.0, 0.0)])) is none
  expect crop(ride_through([start, vec2(0.0, 170.0), end])) is none
  expect crop(ride_through([start, vec2(-100.0, 9.0), start, middle, end])) is none
}

test "the distance to a trail is that to its nearest segment" (seed: Int, route: ride.Route) {
  trail = first_cropped(seed, route).front
  var rng = random.new(seed)
  for _ in 0..20 {
    point = vec2(rng.float() * 450.0 - 100.0, rng.float() * 316.0 - 100.0)
    distances = List.filled_by(trail.points.size - 1, i => {
      distance_to_segment(point, trail.points[i], trail.points[i + 1])
    })

    expect distances.min() is some(nearest) and trail.distance_to(point).is_near(nearest, 1e-9)
  }
}

test "a ray meets a trail at the nearest crossing ahead of it" {
  zigzag = Trail.along([vec2(0.0, 0.0), vec2(20.0, 20.0), vec2(40.0, 0.0), vec2(60.0, 20.0)])
  (from, toward) = (vec2(27.0, 10.0), vec2(each(1.0, -1.0), 0.0))
  crossing = zigzag.first_crossing(from, toward) else panic("the ray crosses the zigzag")
  expect crossing.distance.is_near(if toward.x > 0.0 { 3.0 } else { 17.0 }, 1e-9)
  expect crossing.angle.is_near(45.0, 1e-9)
  expect zigzag.first_crossing(from, vec2(0.0, -1.0)) is none
}

expect distance_to_segment(vec2(5.0, 3.0), vec2(0.0, 0.0), vec2(10.0, 0.0)) == 3.0
expect distance_to_segment(vec2(13.0, 4.0), vec2(0.0, 0.0), vec2(10.0, 0.0)) == 5.0
expect distance_to_edge(vec2(247.0, 50.0)) == 3.0
expect distance_to_edge(vec2(100.0, 112.0)) == 4.0
expect distance_to_edge(vec2(-1.0, 50.0)) == 0.0
