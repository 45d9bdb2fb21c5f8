// Invents smooth bicycle rides. All lengths are millimeters on the printed page.
//
// A ride is defined by the rear wheel's heading at each distance along its path. The front wheel is
// then placed one wheelbase ahead, so the bicycle's length can't drift as it would in a simulation.
import math { tau }
import random
import vectors { Vec2, vec2 }

pub type Point = Vec2<F64>

// The distance between the wheels. Several bicycles fit across the page, and one is easy to
// measure.
pub type Wheelbase = Int where shortest_wheelbase <= it <= longest_wheelbase

const shortest_wheelbase = 24
const longest_wheelbase = 34

// A ride is much longer than the picture is wide, so that both of its ends can be cropped away.
const ride_length = 640.0
const step_count = 2560
const step_length = 0.25

// The furthest that the handlebars turn, in degrees.
const full_lock = 68.0

pub type Route = weave | loop_once

// Both wheels' positions at the same moments. The ride drifts from left to right.
pub data Ride { wheelbase: Wheelbase, rear: List<Point>, front: List<Point> }

// A regular swing of the heading, by `angle` radians to either side.
data Sway { angle: F64, wavelength: F64, phase: F64 }

// A turn through `angle` radians that eases in and out, centered at the distance `middle`.
data Turn { angle: F64, middle: F64, length: F64 }

data Course { sways: List<Sway>, turn: Turn? }

// Returns none if the random course bends too sharply to ride.
pub fn invent(edit rng: random.Rng, route: Route) -> Ride? {
  wheelbase: Wheelbase = rng.between(shortest_wheelbase, longest_wheelbase)
  follow(random_course(edit rng, route, F64(wheelbase)), wheelbase)
}

fn random_course(edit rng: random.Rng, route: Route, wheelbase: F64) -> Course {
  // Sways of unrelated wavelengths keep the trail from looking the same in both directions.
  sways: List<Sway> = [
    random_sway(edit rng, uniform(edit rng, 0.3, 0.9), wheelbase * uniform(edit rng, 5.0, 9.0)),
    random_sway(edit rng, uniform(edit rng, 0.25, 0.55), wheelbase * uniform(edit rng, 2.8, 4.4)),
  ]

  turn: Turn? = match route {
    :weave => none
    :loop_once => Turn {
      angle: if rng.chance(0.5) { tau } else { -tau },
      middle: ride_length / 2.0 + uniform(edit rng, -45.0, 45.0),
      length: wheelbase * uniform(edit rng, 6.0, 9.0),
    }
  }

  Course { sways, turn }
}

fn random_sway(edit rng: random.Rng, angle: F64, wavelength: F64) -> Sway {
  Sway { angle, wavelength, phase: uniform(edit rng, 0.0, tau) }
}

fn uniform(edit rng: random.Rng, low: F64, high: F64) -> F64 { low + (high - low) * rng.float() }

fn Sway.angle_at(self, distance: F64) -> F64 {
  @angle * (tau * distance / @wavelength + @phase).sin()
}

fn Turn.angle_at(self, distance: F64) -> F64 {
  progress = ((distance - @middle) / @length + 0.5).clamp(0.0, 1.0)
  @angle * (progress - (tau * progress).sin() / tau)
}

fn Course.heading_at(self, distance: F64) -> F64 {
  var heading = if @turn is some(turn) { turn.angle_at(distance) } else { 0.0 }
  for sway in @sways { heading += sway.angle_at(distance) }
  heading
}

fn unit_vector(angle: F64) -> Point { vec2(angle.cos(), angle.sin()) }

fn follow(course: Course, wheelbase: Wheelbase) -> Ride? {
  sharpest_bend = full_lock.to_radians().tan() / F64(wheelbase) * step_length
  var ride = Ride { wheelbase, rear: [], front: [] }, rear = vec2(0.0, 0.0)
  var heading = course.heading_at(0.0)
  for step in 1..=step_count {
    next_heading = course.heading_at(F64(step) * step_length)
    if (next_heading - heading).abs() > sharpest_bend { return none }

    rear += unit_vector((heading + next_heading) / 2.0) * step_length
    heading = next_heading
    ride.rear.push(rear)
    ride.front.push(rear + unit_vector(heading) * F64(wheelbase))
  }

  ride
}
