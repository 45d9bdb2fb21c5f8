// Adds spots to a puzzle, by trying proposals until one settles it and can be drawn clearly.
import ./key_layout { Arrow, Backdrop }
import ./label_moves
import ./puzzle { Puzzle }
import ./ruler
import ./sheet_layout { Name }
import ./spot_search
import ./spots { Spots }

pub type Guided {
  pub readonly solved: Puzzle,
  pub readonly markings: Markings,
  pub readonly arrows: List<Arrow>,
}
  claim @markings.spots.settle(@solved.tracks, @solved.answer, @solved.wheelbase)
  claim @markings.spots.tell_only(@solved.tracks, @solved.answer, @solved.wheelbase)

// All that a guided sheet adds to the trails.
pub data Markings { spots: Spots, names: List<Name> }

// Returns none if no spots are found.
pub fn make(solved: Puzzle) -> Guided? uses nothing {
  claim if result is some(marked) { identical(marked.solved, solved) }

  (tracks, answer, wheelbase) = (solved.tracks, solved.answer, solved.wheelbase)
  for chosen in spot_search.proposals(tracks, answer, wheelbase) {
    if not chosen.settle(tracks, answer, wheelbase) { continue }

    guides = chosen.all_guides(tracks)
    pencil_lines = ruler.choices.flat_map(choice => chosen.lines(tracks, choice))
    if not sheet_layout.shows_ends(guides, pencil_lines) { continue }

    names = sheet_layout.place_names(tracks, chosen, pencil_lines) else continue
    backdrop = Backdrop(tracks, answer.front, guides, names)
    unlabeled = key_layout.lay_arrows(tracks, chosen, answer)
    var arrows = key_layout.place_labels(unlabeled, backdrop) else continue

    // The spots are now accepted, and nothing below can move them.
    label_moves.keep_off_ends(edit arrows, pencil_lines, backdrop)
    return Guided { solved, markings: Markings { spots: chosen, names }, arrows }
  }

  none
}
