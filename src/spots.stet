// The eight places where a guided sheet has the club lay its ruler, and the rules that they meet.
import ./reading
import ./ride { Point }
import ./ruler { Choice, Letter, Line, Ruler, Tracks }
import ./trail

pub const per_trail = 4

// Each has a hundredth of a millimeter to spare, for the rounding of the page's numbers.
const gap_to_spot = 15.01
const gap_to_trail = 3.01
const gap_to_edge = 8.01

// Which of each trail's points are spots, in order along it from the left edge.
pub data Spots { a: List<Int>, b: List<Int> }

pub fn Spots.on(self, letter: Letter) -> [Int] {
  if letter is :a { @a } else { @b }
}

pub fn name(letter: Letter, index: Int) -> Text { "{letter.text}{index + 1}" }

// Lays a ruler at each spot of the trail that the choice gives to the rear wheel.
pub fn Spots.rulers(self, tracks: Tracks, choice: Choice) -> List<Ruler> {
  @on(choice.front.other()).map(at => tracks.ruler_at(choice, at))
}

// Returns the rulers at a trail's spots that point from left to right.
pub fn Spots.guides(self, tracks: Tracks, letter: Letter) -> List<Ruler> {
  @rulers(tracks, Choice { front: letter.other(), direction: :rightward })
}

pub fn Spots.all_guides(self, tracks: Tracks) -> List<Ruler> {
  @guides(tracks, :a) + @guides(tracks, :b)
}

// Returns the lines that a pencil would leave along a choice's four rulers.
pub fn Spots.lines(self, tracks: Tracks, choice: Choice) -> List<Line> {
  @rulers(tracks, choice).map(along => reading.line(along, tracks.trail(choice.front)))
}

// Returns the readings for a choice's row of the table. None is a miss.
pub fn Spots.row(self, tracks: Tracks, choice: Choice) -> List<Int?> {
  @rulers(tracks, choice).map(along => reading.of(along, tracks.trail(choice.front)))
}

// Whether a beginner who measures only at these spots is sure to come to the answer.
pub fn Spots.settle(self, tracks: Tracks, answer: Choice, wheelbase: Int) -> Bool {
  claim if result { @tell_only(tracks, answer, wheelbase) }

  @a.size == per_trail
    and @b.size == per_trail
    and ruler.choices.all(choice => {
      choice == answer
        or ruler.rule_out(@rulers(tracks, choice), @row(tracks, choice), tracks.trail(choice.front))
    })
    and @row(tracks, answer).all(length => length == wheelbase)
    and @a.all(at => is_usable(tracks, :a, at))
    and @b.all(at => is_usable(tracks, :b, at))
    and @are_spaced(tracks)
}

// Whether the answer's row reads the bicycle's length four times, and each other row fails clearly.
pub spec fn Spots.tell_only(self, tracks: Tracks, answer: Choice, wheelbase: Int) -> Bool {
  every choice: Choice {
    @row(tracks, choice).size == 4
      and if choice == answer {
        every length in @row(tracks, choice) { length == wheelbase }
      } else {
        has_miss_or_spread(@row(tracks, choice))
          and ruler.fails_clearly(@rulers(tracks, choice), tracks.trail(choice.front))
      }
  }
}

spec fn has_miss_or_spread(row: [Int?]) -> Bool {
  any short in row {
    short is none or any long in row {
      short is some(low) and long is some(high) and high - low >= 10
    }
  }
}

fn Spots.are_spaced(self, tracks: Tracks) -> Bool {
  places = @a.map(at => tracks.a.points[at]) + @b.map(at => tracks.b.points[at])
  for i, place in places {
    if not places[..i].all(earlier => are_apart(earlier, place)) { return false }
  }

  true
}

pub fn are_apart(one: Point, other: Point) -> Bool { (one - other).length() >= gap_to_spot }

// Whether this point of a trail could be a spot, whichever the others are.
pub fn is_usable(tracks: Tracks, letter: Letter, at: Int) -> Bool {
  choice = Choice { front: letter.other(), direction: :rightward }
  (place, other) = (tracks.trail(letter).points[at], tracks.trail(choice.front))
  trail.distance_to_edge(place) >= gap_to_edge
    and other.distance_to(place) >= gap_to_trail
    and reading.is_easy(tracks.ruler_at(choice, at), other)
    and reading.is_easy(tracks.ruler_at(choice.reversed(), at), other)
}
