// Adds spots to a puzzle, by trying proposals until one settles it and can be drawn clearly.
import ./layout { Arrows, Name }
import ./puzzle { Puzzle }
import ./spot_search
import ./spots { Spots }

pub type Guided {
  pub readonly solved: Puzzle,
  pub readonly markings: Markings,
  pub readonly arrows: Arrows,
}
  claim @markings.spots.settle(@solved.tracks, @solved.answer, @solved.wheelbase)
  claim @markings.spots.tell_only(@solved.tracks, @solved.answer, @solved.wheelbase)

// All that a guided sheet adds to the trails.
pub data Markings { spots: Spots, names: List<Name> }

// Returns none if no spots are found.
pub fn make(solved: Puzzle) -> Guided? uses nothing {
  claim if result is some(made) { identical(made.solved, solved) }

  (tracks, answer, wheelbase) = (solved.tracks, solved.answer, solved.wheelbase)
  for chosen in spot_search.proposals(tracks, answer, wheelbase) {
    if not chosen.settle(tracks, answer, wheelbase) { continue }
    if not layout.shows_meetings(tracks, chosen) { continue }

    names = layout.names(tracks, chosen) else continue
    labeled = layout.arrows(tracks, chosen, names, answer) else continue
    arrows = layout.keep_off_ends(labeled, tracks, chosen, names, answer.front)
    return Guided { solved, markings: Markings { spots: chosen, names }, arrows }
  }

  none
}
