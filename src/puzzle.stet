// Turns a puzzle's number into a puzzle, by trying rides until one has a single clear answer.
import random
import ./evidence { Evidence }
import ./ride { Route, Wheelbase }
import ./ruler { Choice, Tracks }
import ./trail

pub type Number = Int where it >= 0

// 0 follows the largest number.
pub fn next_number(number: Number, steps: Number = 1) -> Number {
  steps_left = Int.max_value() - number
  if steps <= steps_left { number + steps } else { steps - steps_left - 1 }
}

pub type Puzzle {
  pub readonly number: Number,
  pub readonly tracks: Tracks,
  pub readonly answer: Choice,
  pub readonly wheelbase: Wheelbase,
  pub readonly evidence: Evidence,
}
  claim @tracks.has_only_answer(@answer, @wheelbase)
  claim @evidence.belongs_to(@tracks, @answer)
  claim @evidence.settles(@tracks, @answer, @wheelbase)
  claim evidence.are_unlike(@evidence.reversed, @wheelbase)

const loop_chance = 0.4

pub fn make(number: Number) -> Puzzle uses nothing {
  claim result.number == number

  // These are chosen before any ride is discarded, so that discarding can't favor one of them.
  var rng = random.new(number)
  answer = Choice {
    front: if rng.chance(0.5) { :a } else { :b },
    direction: if rng.chance(0.5) { :rightward } else { :leftward },
  }

  route: Route = if rng.chance(loop_chance) { :loop_once } else { :weave }

  loop {
    whole_ride = ride.invent(edit rng, route) else continue
    cropped = trail.crop(whole_ride) else continue
    tracks = disguise(cropped, answer)
    wheelbase = whole_ride.wheelbase
    if not tracks.has_only_answer(answer, wheelbase) { continue }

    lines = evidence.gather(tracks, answer, wheelbase)
    if lines.settles(tracks, answer, wheelbase) {
      clearest = evidence.keep_off_paint(lines, tracks, answer, wheelbase)
      return Puzzle { number, tracks, answer, wheelbase, evidence: clearest }
    }
  }
}

// Mirrors and letters a ride to the right, so that it has this answer.
fn disguise(cropped: trail.Cropped, answer: Choice) -> Tracks {
  (front, rear) = match answer.direction {
    :rightward => (cropped.front, cropped.rear)
    :leftward => (cropped.front.mirrored(), cropped.rear.mirrored())
  }

  match answer.front {
    :a => Tracks { a: front, b: rear }
    :b => Tracks { a: rear, b: front }
  }
}
