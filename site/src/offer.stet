// Whether a valley, with some of its pieces handed over, makes a puzzle that can be sent.
import ./chorus { Chorus, dinner_time }
import ./dare
import ./grid { Spot, all_spots }
import ./level { Times }
import ./outcome
import ./plan { Placement, Plan, Site }

// `falls_short` has the chorus that the whole valley sings.
pub type Offer = unmarked | falls_short(Chorus) | wins_already | ready(Site)

// The marks whose pieces still stand where they were marked. These are the maker's own answer.
pub fn answer_in(layout: Plan, marks: [Placement]) -> List<Placement> {
  claim every placement: Placement {
    result.has(placement) == (layout.placed.has(placement) and marks.has(placement))
  }

  layout.placed.filter(placement => marks.has(placement))
}

// What the friend gets. The marked pieces are in the tray, and all else is fixed.
pub fn puzzle_from(layout: Plan, marks: [Placement]) -> Site {
  fixed = plan.build(layout.site.fixed, layout.placed.filter(placement => not marks.has(placement)))
  dare.site_of(fixed, answer_in(layout, marks).map(placement => placement.piece))
}

pub fn judge(layout: Plan, marks: [Placement], times: Times) -> Offer {
  spec marked = answer_in(layout, marks)
  spec handed = puzzle_from(layout, marks)
  claim match result {
    :unmarked => marked.is_empty()
    :falls_short(_) => not marked.is_empty() and not wins(handed, marked, times)
    :wins_already =>
      not marked.is_empty() and wins(handed, marked, times) and wins(handed, [], times)
    :ready(puzzle) => not marked.is_empty() and puzzle == handed
  }

  // A friend is never sent a puzzle that they can't win, or one that leaves them nothing to do.
  claim if result is :ready(puzzle) { wins(puzzle, marked, times) and not wins(puzzle, [], times) }

  answer = answer_in(layout, marks)
  if answer.is_empty() { return :unmarked }

  // The whole valley is built as the friend would have to build it, from the tray.
  puzzle = puzzle_from(layout, marks)
  if not wins(puzzle, answer, times) { return :falls_short(Chorus(layout.valley())) }
  if wins(puzzle, [], times) { return :wins_already }
  :ready(puzzle)
}

// Whether a friend who places these pieces, so far as the tray and the snow allow, gets the prize.
fn wins(puzzle: Site, placements: [Placement], times: Times) -> Bool {
  outcome.is_won(Chorus(Plan(puzzle, placements).valley()), puzzle.newcomers, times, dinner_time)
}

pub fn free_spots(puzzle: Site) -> List<Spot> {
  unbuilt = Plan(puzzle, [])
  all_spots.filter(spot => unbuilt.is_free(spot))
}

// Whether a puzzle of one piece is won by putting it here.
pub fn wins_on(puzzle: Site, spot: Spot, times: Times) -> Bool {
  wins(puzzle, puzzle.pieces().map(piece => Placement { piece, spot }), times)
}
