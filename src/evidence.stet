// Chooses the few measured lines that the key draws for each of the four choices.
import ./reading
import ./ride { Point }
import ./ruler { Choice, Line, Ruler, Tracks }
import ./trail { Trail }

// The lines for the answer, and for the choices that differ from it in direction, in the front
// trail, and in both. Those in `right` and `reversed` start at the same places, back to back.
pub data Evidence {
  right: List<Line>,
  reversed: List<Line>,
  swapped: List<Line>,
  swapped_and_reversed: List<Line>,
}

// How many lines a picture has room for. `shortest` fits a label, and `gap` keeps labels apart.
data Room { line_count: Int, shortest: F64, gap: F64 }

const large_picture = Room { line_count: 6, shortest: 11.0, gap: 4.5 }
const small_picture = Room { line_count: 4, shortest: 18.0, gap: 14.0 }

// Which of a trail's points a line is tried at, and whether it has to keep off the paint.
data Search { first: Size, spacing: Spacing, avoids_paint: Bool }

type Spacing = Int where 1 <= it <= widest_spacing

const widest_spacing = 12

// This one decides which rides are discarded, so changing it would move the puzzles.
const usual_search = Search { first: 0, spacing: 3, avoids_paint: false }

const longest_line = 70.0

// A line that never meets the trail is drawn this long.
pub const missing_length = 45.0

// At fewer degrees than this, it's hard to see just where a line meets a trail.
const shallowest_crossing = 15.0

// A line that "misses" stays this many millimeters from the trail, so it doesn't seem to touch.
const narrowest_miss = 3.0

const fewest_lines = 4

// Whether each line was measured along one of this choice's rulers, to this choice's front trail.
pub spec fn are_measured_for(lines: [Line], tracks: Tracks, choice: Choice) -> Bool {
  every line in lines {
    is_measured(line, tracks.trail(choice.front))
      and any ruler in tracks.rulers(choice) { identical(ruler, line.ruler) }
  }
}

spec fn is_measured(line: Line, front: Trail) -> Bool {
  measure(line.ruler, front) is some(again) and identical(again, line)
}

// Whether every line was measured on these trails, for the choice that it's kept under.
pub spec fn Evidence.belongs_to(self, tracks: Tracks, answer: Choice) -> Bool {
  are_measured_for(@reversed, tracks, answer.reversed())
    and are_measured_for(@swapped, tracks, answer.swapped())
    and are_measured_for(@swapped_and_reversed, tracks, answer.swapped().reversed())
    and @right.size == @reversed.size
    and every i, line in @right {
      is_measured(line, tracks.trail(answer.front))
        and identical(line.ruler, @reversed[i].ruler.reversed())
    }
}

// Whether none of the lines could be mistaken for the bicycle's length.
pub spec fn are_unlike(lines: [Line], wheelbase: Int) -> Bool {
  every line in lines {
    line.reading is some(reading) and (reading <= wheelbase - 2 or reading >= wheelbase + 2)
  }
}

pub fn gather(
  tracks: Tracks,
  answer: Choice,
  wheelbase: Int,
  search: Search = usual_search,
) -> Evidence {
  claim result.belongs_to(tracks, answer)
  claim are_unlike(result.reversed, wheelbase)

  // Near a place where the trails cross, a ruler meets the front trail before it reaches the front
  // wheel. Such places would only confuse the key, and so would one that reads the same both ways.
  front = tracks.trail(answer.front)
  backward_lines = legible_lines(tracks, answer.reversed(), large_picture, search).filter(line => {
    line.reading is some(backward)
      and (backward - wheelbase).abs() >= 2
      and measure(line.ruler.reversed(), front) is some(forward)
      and forward.reading == wheelbase
      and search.allows(forward, front)
  })

  reversed = choose(backward_lines, large_picture, F64(wheelbase))
  Evidence {
    right: reversed.filter_map(line => measure(line.ruler.reversed(), front)),
    reversed,
    swapped: choose(legible_lines(tracks, answer.swapped(), small_picture, search), small_picture),
    swapped_and_reversed: choose(
      legible_lines(tracks, answer.swapped().reversed(), small_picture, search),
      small_picture,
    ),
  }
}

// Chooses a picture's lines again if a ruler on one of them would meet the paint too soon. The ride
// can't be discarded for that, since its number would get another puzzle. So if no better lines are
// found, these stay.
pub fn keep_off_paint(
  take lines: Evidence,
  tracks: Tracks,
  answer: Choice,
  wheelbase: Int,
) -> Evidence {
  proved require lines.belongs_to(tracks, answer) and are_unlike(lines.reversed, wheelbase)
  proved require lines.settles(tracks, answer, wheelbase)
  claim result.belongs_to(tracks, answer) and are_unlike(result.reversed, wheelbase)
  claim result.settles(tracks, answer, wheelbase)

  var best = lines
  for spacing in 1..=widest_spacing {
    for first in 0..spacing {
      if best.count_on_paint(tracks, answer) == 0 { return best }

      other = gather(tracks, answer, wheelbase, Search { first, spacing, avoids_paint: true })
      for picture in Picture.all {
        trial = best.with_lines_of(other, picture)
        if trial.count_on_paint(tracks, answer) < best.count_on_paint(tracks, answer)
            and trial.settles(tracks, answer, wheelbase) {
          best = trial
        }
      }
    }
  }

  best
}

type Picture = large | swapped | swapped_and_reversed

fn Evidence.with_lines_of(self, other: Evidence, picture: Picture) -> Evidence {
  match picture {
    :large => Evidence { ..self, right: other.right, reversed: other.reversed }
    :swapped => Evidence { ..self, swapped: other.swapped }
    :swapped_and_reversed => Evidence { ..self, swapped_and_reversed: other.swapped_and_reversed }
  }
}

fn Evidence.count_on_paint(self, tracks: Tracks, answer: Choice) -> Int {
  (front, rear) = (tracks.trail(answer.front), tracks.trail(answer.front.other()))
  (@right + @reversed).count(line => not is_off_paint(line, front))
    + (@swapped + @swapped_and_reversed).count(line => not is_off_paint(line, rear))
}

fn Search.allows(self, line: Line, front: Trail) -> Bool {
  not @avoids_paint or is_off_paint(line, front)
}

// A line with a reading is held to the same rule as a guided sheet's rulers. One with none is said
// never to meet the trail, so it's followed right across the picture.
fn is_off_paint(line: Line, front: Trail) -> Bool {
  if line.reading is none {
    line.ruler.keeps_off(front, trail.picture_width.hypot(trail.picture_height), narrowest_miss)
  } else {
    reading.has_clear_approach(line.ruler, front, line.length)
  }
}

// Whether these lines alone would convince a reader of the answer.
pub fn Evidence.settles(self, tracks: Tracks, answer: Choice, wheelbase: Int) -> Bool {
  // This is exact, since asking more of a ride would change which puzzle a number gives.
  claim result
    == (@right.size >= 4
      and every line in @right { line.reading == wheelbase }
      and differ_by_10(@reversed)
      and refutes(@reversed, tracks.trail(answer.front))
      and refutes(@swapped, tracks.trail(answer.swapped().front))
      and refutes(@swapped_and_reversed, tracks.trail(answer.swapped().front)))

  (front, rear) = (tracks.trail(answer.front), tracks.trail(answer.front.other()))
  @right.size >= fewest_lines
    and @right.all(line => line.reading == wheelbase)
    and ruler.has_spread(readings_of(@reversed))
    and ruler.rule_out(rulers_of(@reversed), readings_of(@reversed), front)
    and ruler.rule_out(rulers_of(@swapped), readings_of(@swapped), rear)
    and ruler.rule_out(rulers_of(@swapped_and_reversed), readings_of(@swapped_and_reversed), rear)
}

pub spec fn differ_by_10(lines: [Line]) -> Bool {
  any short in lines {
    any long in lines {
      short.reading is some(low) and long.reading is some(high) and high - low >= 10
    }
  }
}

// Whether the lines look wrong, and rule out a bicycle of every length.
pub spec fn refutes(lines: [Line], front: Trail) -> Bool {
  (differ_by_10(lines) or any line in lines { line.reading is none }) and every length in 0..=100 {
    any line in lines { line.ruler.miss(length, front) >= 550 }
  }
}

fn rulers_of(lines: [Line]) -> List<Ruler> { lines.map(line => line.ruler) }

fn readings_of(lines: [Line]) -> List<Int?> { lines.map(line => line.reading) }

fn legible_lines(
  tracks: Tracks,
  choice: Choice,
  room: Room,
  search: Search = usual_search,
) -> List<Line> {
  claim are_measured_for(result, tracks, choice)

  rulers = tracks.rulers(choice)
  var lines = List<Line>()
  for at in search.first..rulers.size by search.spacing {
    line = measure(rulers[at], tracks.trail(choice.front)) else continue
    if not search.allows(line, tracks.trail(choice.front)) { continue }

    edge_gap = min(trail.distance_to_edge(line.ruler.from), trail.distance_to_edge(line.end()))
    if line.length >= room.shortest and edge_gap >= room.gap / 2.0 { lines.push(line) }
  }

  lines
}

// Returns none if the line would be hard to read.
fn measure(along: Ruler, front: Trail) -> Line? {
  // A line ends where its ruler first meets the trail, and reads that length to the millimeter.
  claim if result is some(line) {
    identical(line.ruler, along) and match front.first_crossing(along.from, along.toward) {
      some(first) => identical(line.length, first.distance)
        and line.reading is some(reading)
        and first.distance.round().to_int() == reading
      none => line.reading is none
    }
  }

  crossing = front.first_crossing(along.from, along.toward) else {
    return if stays_clear(along, front) {
      Line { ruler: along, length: missing_length, reading: none }
    } else {
      none
    }
  }

  if crossing.angle < shallowest_crossing or crossing.distance > longest_line { return none }
  reading = crossing.distance.round().to_int() else panic("a line in the picture is finite")
  Line { ruler: along, length: crossing.distance, reading }
}

fn stays_clear(along: Ruler, front: Trail) -> Bool {
  marks(along, 0.0, missing_length).all(mark => front.distance_to(mark) >= narrowest_miss)
}

// Returns closely spaced points along a stretch of the ruler.
fn marks(along: Ruler, from: F64, to: F64) -> List<Point> {
  List.filled_by(21, i => along.mark(from + (to - from) * F64(i) / 20.0))
}

// Takes the longest reading, then the shortest, and then the lines that are farthest from those
// already taken. Each line also keeps `behind` millimeters free behind it. They're sorted by x.
fn choose(take candidates: List<Line>, room: Room, behind: F64 = 0.0) -> List<Line> {
  claim every line in result {
    any candidate in old candidates { identical(candidate, line) }
  }

  var chosen = List<Line>()
  while chosen.size < room.line_count {
    best = most_telling(candidates, chosen) else break
    (back, tip) = (best.ruler.mark(-behind), best.end())
    candidates.retain(line => {
      marks(line.ruler, -behind, line.length)
        .all(mark => trail.distance_to_segment(mark, back, tip) >= room.gap)
    })

    chosen.push(best)
  }

  chosen.sorted_by(line => line.ruler.from.x)
}

fn most_telling(candidates: [Line], chosen: [Line]) -> Line? {
  claim if result is some(line) {
    any candidate in candidates { identical(candidate, line) }
  }

  measured = candidates.filter(line => line.reading is not none)
  if measured.is_empty() or chosen.size >= 2 {
    candidates.max_by(line => distance_to_nearest(line, chosen))
  } else if chosen.is_empty() {
    measured.max_by(line => line.length)
  } else {
    measured.min_by(line => line.length)
  }
}

fn distance_to_nearest(line: Line, others: [Line]) -> F64 {
  others.map(other => (other.ruler.from - line.ruler.from).length()).min() else F64.infinity()
}
