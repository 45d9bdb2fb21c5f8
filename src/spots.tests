import ./puzzle { Puzzle }
import ./spot_search

fn first_spots(made: Puzzle) -> Spots {
  spot_search.proposals(made.tracks, made.answer, made.wheelbase)
      .first_where(proposal => proposal.settle(made.tracks, made.answer, made.wheelbase))
    else panic("puzzle {made.number} has no spots")
}

test "spots settle a puzzle only for its own answer and length" {
  made = puzzle.make(each(2, 7))
  found = first_spots(made)
  for choice in ruler.choices {
    expect found.settle(made.tracks, choice, made.wheelbase) == (choice == made.answer)
    expect not found.settle(made.tracks, choice, made.wheelbase + 1)
  }
}

test "spots don't settle a puzzle if they're too few, too close or at the picture's edge" {
  made = puzzle.make(7)
  found = first_spots(made)
  for spoiled in [
    Spots { ..found, a: copy found.a[..3] },
    Spots { ..found, b: copy found.b[..3] },
    Spots { ..found, b: found.b[..3] + [found.b[2]] },
    Spots { ..found, b: [5] + found.b[1..] },
  ] {
    expect not spoiled.settle(made.tracks, made.answer, made.wheelbase)
  }
}
