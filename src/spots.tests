import ./puzzle { Puzzle }
import ./spot_search

fn first_spots(solved: Puzzle) -> Spots {
  spot_search.proposals(solved.tracks, solved.answer, solved.wheelbase)
      .first_where(proposal => proposal.settle(solved.tracks, solved.answer, solved.wheelbase))
    else panic("puzzle {solved.number} has no spots")
}

test "spots settle a puzzle only for its own answer and length" {
  solved = puzzle.make(each(2, 7))
  found = first_spots(solved)
  for choice in ruler.choices {
    expect found.settle(solved.tracks, choice, solved.wheelbase) == (choice == solved.answer)
    expect not found.settle(solved.tracks, choice, solved.wheelbase + 1)
  }
}

test "spots don't settle a puzzle if they're too few, too close or at the picture's edge" {
  solved = puzzle.make(7)
  found = first_spots(solved)
  for spoiled in [
    Spots { ..found, a: copy found.a[..3] },
    Spots { ..found, b: copy found.b[..3] },
    Spots { ..found, b: found.b[..3] + [found.b[2]] },
    Spots { ..found, b: [5] + found.b[1..] },
  ] {
    expect not spoiled.settle(solved.tracks, solved.answer, solved.wheelbase)
  }
}
