import math { pi }
import vectors { vec2 }

const a_rightward = Choice { front: :a, direction: :rightward }

// Returns the trail that has this height at each x.
fn graph(height: fn(F64) -> F64) -> Trail {
  Trail.along(List.filled_by(1001, i => vec2(F64(i) / 4.0, height(F64(i) / 4.0))))
}

fn level(y: F64) -> Trail { graph(_ => y) }

// A 30 mm bicycle rides to the right with its rear wheel, B, on a sine wave.
fn sine_ride(amplitude: F64) -> Tracks {
  frequency = 2.0 * pi / 130.0
  front = List.filled_by(1400, i => {
    x = F64(i) / 4.0 - 50.0
    heading = vec2(1.0, amplitude * frequency * (x * frequency).cos())
    vec2(x, 58.0 + amplitude * (x * frequency).sin()) + heading * (30.0 / heading.length())
  })

  Tracks {
    a: Trail.along(front.filter(point => 0.0 <= point.x <= 250.0)),
    b: graph(x => 58.0 + amplitude * (x * frequency).sin()),
  }
}

test "a miss is measured to the trail or to the picture's edge, whichever is nearer" {
  ruler = Ruler { from: vec2(10.0, 50.0), toward: vec2(0.0, 1.0) }
  expect ruler.miss(20, level(70.0)) == 0
  expect ruler.miss(17, level(70.0)) == 300
  expect ruler.miss(0, level(70.0)) == 1000
  expect ruler.miss(90, level(70.0)) == 0
}

test "a wavy ride has one answer and one length" {
  tracks = sine_ride(20.0)
  expect tracks.has_only_answer(a_rightward, 30)
  expect not tracks.has_only_answer(a_rightward, each(29, 31))
}

test "a wrong choice is never taken for the answer" {
  wrong = each(a_rightward.reversed(), a_rightward.swapped(), a_rightward.swapped().reversed())
  tracks = sine_ride(20.0)
  for length in 0..=ruler_length { expect not tracks.has_only_answer(wrong, length) }
}

test "in a mirror, the rider goes the other way" {
  tracks = sine_ride(20.0)
  mirrored = Tracks { a: tracks.a.mirrored(), b: tracks.b.mirrored() }
  expect mirrored.has_only_answer(a_rightward.reversed(), 30)
}

test "a straight ride, or one that barely wobbles, passes but isn't a puzzle" {
  tracks = sine_ride(each(0.0, 2.0))
  expect passes(tracks.rulers(a_rightward), tracks.a, 30)
  expect not tracks.has_only_answer(a_rightward, 30)
}

test "a ride round a circle passes in both directions, so it isn't a puzzle" {
  // The radii 40 and 50 make a right triangle with a 30 mm bicycle. Each trail goes over the top.
  arcs = [(50.0, 1.1), (40.0, 0.4)].map(((radius, sweep)) => {
    Trail.along(List.filled_by(1001, i => {
      angle = sweep * (F64(i) / 500.0 - 1.0)
      vec2(125.0 + radius * angle.sin(), 70.0 - radius * angle.cos())
    }))
  })

  tracks = Tracks { a: arcs[0], b: arcs[1] }
  choice = each(a_rightward, a_rightward.reversed())
  expect passes(tracks.rulers(choice), tracks.a, 30)
  expect not tracks.has_only_answer(choice, 30)
}

// Returns a ruler that slants down to `level(40.0)`, and reads this length to it. For each
// millimeter along the ruler, it drops 0.6 mm.
fn reading(length: F64) -> Ruler {
  Ruler { from: vec2(50.0, 40.0 - 0.6 * length), toward: vec2(0.8, 0.6) }
}

test "rulers fail clearly only when no length is near all of their readings" {
  expect not fails_clearly([], level(40.0))
  expect not fails_clearly([reading(20.0), reading(38.0)], level(40.0))  // 29 misses by 5.4 mm.
  expect fails_clearly([reading(20.0), reading(39.0)], level(40.0))
}

test "a row looks wrong if it has a miss, or two readings 10 mm apart" {
  expect looks_wrong([29, 29, none, 29]) and looks_wrong([25, 30, 20, 25])
  expect not looks_wrong([29, 29, 29, 29]) and not looks_wrong([25, 29, 20, 25])
}
