// Returns the first ride that the seed gives.
fn first_ride(seed: Int, route: Route) -> Ride {
  var rng = random.new(seed)
  loop {
    if invent(edit rng, route) is some(ride) { return ride }
  }
}

fn angle_between(from: Point, to: Point) -> F64 { from.cross(to).atan2(from.dot(to)) }

// Returns the angle through which the path turns at each of its inner points.
fn bends(path: [Point]) -> List<F64> {
  List.filled_by(
    path.size - 2,
    i => angle_between(path[i + 1] - path[i], path[i + 2] - path[i + 1]),
  )
}

test "the rear wheel rolls straight at the front wheel, one wheelbase away" (
  seed: Int,
  route: Route,
) {
  ride = first_ride(seed, route)
  expect ride.front.size == ride.rear.size
  for i in 1..ride.rear.size - 1 {
    frame = ride.front[i] - ride.rear[i]
    expect frame.length().is_near(F64(ride.wheelbase), 1e-9)
    expect angle_between(ride.rear[i + 1] - ride.rear[i - 1], frame).abs() < 1e-3
  }
}

test "neither trail has a corner" (seed: Int, route: Route) {
  ride = first_ride(seed, route)
  expect bends(ride.rear).all(bend => bend.abs().to_degrees() < 2.0)
  expect bends(ride.front).all(bend => bend.abs().to_degrees() < 3.0)
}

test "a looping ride turns all the way round, and a weaving one doesn't" (seed: Int, route: Route) {
  full_turns = (math.sum(bends(first_ride(seed, route).rear)) / tau).abs().round()
  expect full_turns == if route is :loop_once { 1.0 } else { 0.0 }
}

test "a course that's too tight for the handlebars isn't ridden" {
  course = Course { sways: [Sway { angle: 1.0, wavelength: 40.0, phase: 0.0 }], turn: none }
  expect follow(course, 30) is none
}
