// Proposes spots for a guided sheet. It's `Spots.settle` that decides whether they'll do.
import random
import ./reading
import ./ride { Point }
import ./ruler { Choice, Letter, Tracks }
import ./spots { Spots, per_trail }
import ./trail

const attempt_count = 4000

data Candidate { letter: Letter, at: Int, place: Point }

// The most evenly spread spots come first. The answer only takes away the places where its own
// ruler stops short. Otherwise both trails and both directions are treated alike, so that the
// pattern of the spots doesn't favor it.
pub fn proposals(tracks: Tracks, answer: Choice, wheelbase: Int) -> List<Spots> {
  candidates = usable_places(tracks).filter(each => {
    each.letter == answer.front
      or reading.of(tracks.ruler_at(answer, each.at), tracks.trail(answer.front)) == wheelbase
  })

  var rng = random.new(0), scored = List<(F64, Spots)>()
  for _ in 0..attempt_count {
    proposal = pick_at_random(edit rng, candidates) else continue
    scored.push((unevenness(proposal, tracks), proposal))
  }

  scored.sorted_by(each => each.0).map(each => each.1)
}

fn usable_places(tracks: Tracks) -> List<Candidate> {
  var candidates = List<Candidate>()
  for letter in Letter.all {
    for at, place in tracks.trail(letter).points {
      if spots.is_usable(tracks, letter, at) { candidates.push(Candidate { letter, at, place }) }
    }
  }

  candidates
}

// Returns none if the first spots leave no room for the rest.
fn pick_at_random(edit rng: random.Rng, take candidates: List<Candidate>) -> Spots? {
  var a = List<Int>(), b = List<Int>()
  for _ in 0..2 * per_trail {
    picked = try rng.choice(candidates)
    edit chosen = if picked.letter is :a { a } else { b }
    chosen.push(picked.at)
    is_full = chosen.size == per_trail
    candidates.retain(each => {
      not (is_full and each.letter == picked.letter) and spots.are_apart(each.place, picked.place)
    })
  }

  Spots { a: a.sorted(), b: b.sorted() }
}

// Says how far each trail's spots are from dividing the picture's width into equal parts.
fn unevenness(proposal: Spots, tracks: Tracks) -> F64 {
  part = trail.picture_width / F64(per_trail + 1)
  var total = 0.0
  for letter in Letter.all {
    for i, x in proposal.on(letter).map(at => tracks.trail(letter).points[at].x).sorted() {
      total += (x - part * F64(i + 1)).powi(2)
    }
  }

  total
}
