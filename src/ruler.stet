// The ruler test. It sees only the printed trails, as the science club does.
//
// Suppose that one trail is the rear wheel's, and that the rider went one way along it. Then a
// ruler laid along that trail, anywhere, has to touch the other trail one bicycle length ahead.
import ./ride { Point }
import ./trail { Trail }

// The longest bicycle that's tried, in millimeters. The puzzle sheet gives this limit.
pub const ruler_length = 100

// These are in hundredths of a millimeter. Only whole millimeters of length are tried, and a length
// between two of them can come half a millimeter closer, so a clear miss is 5 mm plus that half.
const touching = 10
const clear_miss = 550

// Two readings that are this many millimeters apart are plainly unequal.
const least_spread = 10

pub table Letter | text: Str {
  a              | "A"
  b              | "B"
}

pub table Direction | text: Str       | sign: F64 {
  rightward         | "left to right" | 1.0
  leftward          | "right to left" | -1.0
}

pub fn Letter.other(self) -> Letter {
  claim result != self

  if self is :a { :b } else { :a }
}

pub fn Direction.opposite(self) -> Direction {
  claim result != self

  if self is :rightward { :leftward } else { :rightward }
}

// A possible answer: which trail the front wheel left, and which way the rider went.
pub data Choice { front: Letter, direction: Direction }

// These are in the order that a sheet lists them.
pub const choices: List<Choice> = [
  Choice { front: :a, direction: :rightward },
  Choice { front: :a, direction: :leftward },
  Choice { front: :b, direction: :rightward },
  Choice { front: :b, direction: :leftward },
]

pub fn Choice.reversed(self) -> Choice {
  claim result.front == @front and result.direction != @direction

  Choice { ..self, direction: @direction.opposite() }
}

pub fn Choice.swapped(self) -> Choice {
  claim result.front != @front and result.direction == @direction

  Choice { ..self, front: @front.other() }
}

// All that the puzzle shows.
pub data Tracks { a: Trail, b: Trail }

pub fn Tracks.trail(self, letter: Letter) -> read Trail {
  claim if letter is :a { identical(result, @a) } else { identical(result, @b) }

  if letter is :a { @a } else { @b }
}

// A ruler with its zero at `from`. `toward` is a unit vector.
pub data Ruler { from: Point, toward: Point }

pub fn Ruler.mark(self, length: F64) -> Point { @from + @toward * length }

pub fn Ruler.reversed(self) -> Ruler {
  claim identical(result.from, @from) and identical(result.toward, -@toward)

  Ruler { from: @from, toward: -@toward }
}

// Whether the ruler stays `gap` from a trail as far as `reach`. It mustn't cross the trail by then.
pub fn Ruler.keeps_off(self, other: Trail, reach: F64, gap: F64) -> Bool {
  // With no crossing, it's nearest at one of its ends or of the trail's points.
  to = @mark(reach)
  min(other.distance_to(@from), other.distance_to(to)) >= gap
    and other.points.all(point => trail.distance_to_segment(point, @from, to) >= gap)
}

// A line along a ruler, to the first place where it meets the other trail. A miss has no reading,
// and its length is just how far it's drawn.
pub data Line { ruler: Ruler, length: F64, reading: Int? }

pub fn Line.end(self) -> Point { @ruler.mark(@length) }

// Lays a ruler at every inner point of the trail that the choice gives to the rear wheel.
pub fn Tracks.rulers(self, choice: Choice) -> List<Ruler> {
  spec other = if choice.front is :a { @b } else { @a }
  spec sign = if choice.direction is :rightward { 1.0 } else { -1.0 }
  claim result.size == other.points.size - 2
  claim every i, ruler in result {
    identical(ruler.from, other.points[i + 1])
      and identical(ruler.toward, other.tangent(i + 1) * sign)
  }

  List.filled_by(@trail(choice.front.other()).points.size - 2, i => @ruler_at(choice, i + 1))
}

pub fn Tracks.ruler_at(self, choice: Choice, at: Int) -> Ruler {
  rear = @trail(choice.front.other())
  Ruler { from: rear.points[at], toward: rear.tangent(at) * choice.direction.sign }
}

// Returns how far the ruler's mark at `length` is from the trail, in hundredths of a millimeter.
// The trail might run anywhere outside the picture, so the picture's edge counts as trail too.
pub fn Ruler.miss(self, length: Int, front: Trail) -> Int {
  mark = @mark(F64(length))
  distance = min(front.distance_to(mark), trail.distance_to_edge(mark))
  (distance * 100.0).to_int() else panic("a distance in the picture is finite")
}

// Whether a bicycle of this length explains every one of the rulers.
pub fn passes(rulers: [Ruler], front: Trail, length: Int) -> Bool {
  claim result == every ruler in rulers { ruler.miss(length, front) <= 10 }

  rulers.all(ruler => ruler.miss(length, front) <= touching)
}

// Whether these rulers rule out a bicycle of every length. Any place where a ruler meets the trail
// counts in the choice's favor, and not just the first.
pub fn fails_clearly(rulers: [Ruler], front: Trail) -> Bool {
  claim result == every length in 0..=100 {
    any ruler in rulers { ruler.miss(length, front) >= 550 }
  }

  for length in 0..=ruler_length {
    if not rulers.any(ruler => ruler.miss(length, front) >= clear_miss) { return false }
  }

  true
}

// Whether a few rulers, which have these readings, show a reader that their choice is wrong. The
// readings have to look wrong, and the rulers have to fail even where they go on past them.
pub fn rule_out(rulers: [Ruler], readings: [Int?], front: Trail) -> Bool {
  looks_wrong(readings) and fails_clearly(rulers, front)
}

// A reading of none is a miss.
fn looks_wrong(readings: [Int?]) -> Bool {
  readings.any(reading => reading is none) or has_spread(readings)
}

// Whether two of the readings are plainly unequal.
pub fn has_spread(readings: [Int?]) -> Bool {
  readings.any(short => readings.any(long => {
    short is some(low) and long is some(high) and high - low >= least_spread
  }))
}

// Whether the answer passes the ruler test with this length, and the other three fail it clearly.
pub fn Tracks.has_only_answer(self, answer: Choice, length: Int) -> Bool {
  // No second answer could be defended, with a bicycle of any length.
  claim if result {
    every choice: Choice {
      if choice != answer {
        every other_length in 0..=100 {
          not passes(@rulers(choice), @trail(choice.front), other_length)
        }
      }
    }
  }

  claim result == every choice: Choice {
    if choice == answer {
      passes(@rulers(choice), @trail(choice.front), length)
    } else {
      fails_clearly(@rulers(choice), @trail(choice.front))
    }
  }

  wrong_choices = [answer.reversed(), answer.swapped(), answer.swapped().reversed()]
  passes(@rulers(answer), @trail(answer.front), length)
    and wrong_choices.all(choice => fails_clearly(@rulers(choice), @trail(choice.front)))
}
