// Whether a valley, with some of its pieces handed over, makes a puzzle that can be sent.
import ./chorus { Chorus, dinner_time }
import ./friends_puzzle
import ./grid { Spot, all_spots }
import ./handover { Handover }
import ./huskies { Husky }
import ./land { grounds }
import ./level { Times }
import ./outcome
import ./plan { Placement, Plan, Site }

// `falls_short` has the chorus that the whole valley sings. An `unsolved` puzzle has too little
// ground for the maker's own answer, and no other is known.
pub type Offer =
  | unmarked
  | falls_short(Chorus)
  | wins_already
  | empty_tray
  | unsolved(Site)
  | ready(Site)

// What the friend gets. The marked spots are bare, and all else is fixed.
pub fn puzzle_from(layout: Plan, chosen: Handover) -> Site {
  claim every terrain in grounds {
    result.allowance(:ground(terrain)) == chosen.count(layout, terrain)
  }

  claim every husky: Husky {
    result.newcomers.has(husky) == chosen.marked(layout).any(mark => mark.piece == :cabin(husky))
  }

  unmarked = layout.placed.filter(placement => not chosen.marks.has(placement))
  friends_puzzle.site_of(plan.build(layout.site.fixed, unmarked), chosen.tray(layout))
}

pub fn judge(layout: Plan, chosen: Handover, times: Times) -> Offer {
  spec marked = chosen.marked(layout)
  spec handed = puzzle_from(layout, chosen)
  spec is_whole_won = wins(puzzle_from(layout, Handover(chosen.marks)), marked, times)
  spec has_work = not marked.is_empty() and is_whole_won and not wins(handed, [], times)
  claim match result {
    :unmarked => marked.is_empty()
    :falls_short(_) => not marked.is_empty() and not is_whole_won
    :wins_already => not marked.is_empty() and is_whole_won and wins(handed, [], times)
    :empty_tray => has_work and handed.pieces().is_empty()
    :unsolved(puzzle) => has_work
      and puzzle == handed
      and not handed.pieces().is_empty()
      and not wins(handed, marked, times)
    :ready(puzzle) => has_work and puzzle == handed and not handed.pieces().is_empty()
  }

  // A friend is never sent a puzzle that they can't win, or one that leaves them nothing to do.
  claim if result is :ready(puzzle) { wins(puzzle, marked, times) and not wins(puzzle, [], times) }

  answer = chosen.marked(layout)
  if answer.is_empty() { return :unmarked }

  // The whole valley is built as a friend would have to build it, from a tray of all that's marked.
  as_marked = puzzle_from(layout, Handover(chosen.marks))
  if not wins(as_marked, answer, times) { return :falls_short(Chorus(layout.valley())) }

  puzzle = puzzle_from(layout, chosen)
  if wins(puzzle, [], times) { return :wins_already }
  if puzzle.pieces().is_empty() { return :empty_tray }
  if puzzle == as_marked or wins(puzzle, answer, times) {
    :ready(puzzle)
  } else {
    :unsolved(puzzle)
  }
}

// An unsolved puzzle is ready once any layout, wherever that came from, is seen to win it.
pub fn reconsider(first: Offer, proposal: [Placement], times: Times) -> Offer {
  claim if first is :unsolved(puzzle) {
    result == if wins(puzzle, proposal, times) { :ready(puzzle) } else { first }
  } else {
    result == first
  }

  if first is :unsolved(puzzle) and wins(puzzle, proposal, times) { :ready(puzzle) } else { first }
}

// Whatever is proposed, a friend gets just what the maker chose, can win with it, and has to build.
pub proof fn every_link_can_be_won(
  layout: Plan,
  chosen: Handover,
  proposal: [Placement],
  times: Times,
) {
  claim if reconsider(judge(layout, chosen, times), proposal, times) is :ready(puzzle) {
    puzzle == puzzle_from(layout, chosen)
      and (wins(puzzle, chosen.marked(layout), times) or wins(puzzle, proposal, times))
      and not wins(puzzle, [], times)
  }
}

// Whether a friend who places these pieces, so far as the tray and the snow allow, gets the prize.
fn wins(puzzle: Site, placements: [Placement], times: Times) -> Bool {
  outcome.is_won(Chorus(Plan(puzzle, placements).valley()), puzzle.newcomers, times, dinner_time)
}

pub fn free_spots(puzzle: Site) -> List<Spot> {
  unbuilt = Plan(puzzle, [])
  all_spots.filter(spot => unbuilt.is_free(spot))
}

// Whether a puzzle of one piece is won by putting it here.
pub fn wins_on(puzzle: Site, spot: Spot, times: Times) -> Bool {
  wins(puzzle, puzzle.pieces().map(piece => Placement { piece, spot }), times)
}
