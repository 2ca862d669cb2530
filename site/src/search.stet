// Looks for a way to win a puzzle that has less ground than its maker used. It only proposes one:
// offer.stet checks whatever it finds.
import random
import ./chorus { Chorus, dinner_time }
import ./level { Times }
import ./offer
import ./outcome
import ./plan { Placement, Plan, Site }

// Which ground the valley can do without depends on what has been taken away before it.
const orders_to_try = 8

// Returns a layout that wins, or else the nearest that it came. `marked` has to win, though it
// needn't fit the tray. This never misses an answer for a tray of one piece, but a larger one has
// too many layouts to try them all.
pub fn best_layout(puzzle: Site, marked: [Placement], times: Times) -> List<Placement> {
  // The seed and the first order are fixed, so that the same choices always get the same result.
  var rng = random.new(1), order = marked.sorted_by(placement => placement.spot.index())
  var leanest = copy order
  for _ in 0..orders_to_try {
    lean = await thinned(puzzle, order, times)
    if surplus(puzzle, lean) == 0 { return lean }
    if surplus(puzzle, lean) < surplus(puzzle, leanest) { leanest = lean }
    rng.shuffle(edit order)
  }

  await improved(Plan(puzzle, leanest), times)
}

// How many of these placements the tray has no piece for.
fn surplus(puzzle: Site, placements: [Placement]) -> Int {
  placements.size - Plan(puzzle, placements).placed.size
}

// Takes away each piece that the tray is short of, in turn, if the rest still win.
fn thinned(puzzle: Site, answer: [Placement], times: Times) -> List<Placement> {
  var kept: List<Placement> = answer
  for placement in answer {
    piece = placement.piece
    if kept.count(other => other.piece == piece) <= puzzle.allowance(piece) { continue }
    rest = kept.filter(other => other != placement)
    if await howls_missing(puzzle, rest, times) == 0 { kept = rest }
  }

  kept
}

// Tries each piece on each free spot, and starts again from any layout that's nearer to winning.
fn improved(start: Plan, times: Times) -> List<Placement> {
  var best = start, fewest = await howls_missing(start.site, start.placed, times)
  while fewest > 0 {
    before = fewest
    for layout in one_move_from(best) {
      missing = await howls_missing(start.site, layout, times)
      if missing < fewest { (best, fewest) = (Plan(start.site, layout), missing) }
      if fewest == 0 { break }
    }

    if fewest == before { break }
  }

  best.placed
}

// Every layout that comes of moving one piece, or of laying one more from the tray.
fn one_move_from(layout: Plan) -> List<List<Placement>> {
  spare = layout.site.pieces().filter(piece => layout.left(piece) > 0)
  var layouts = List<List<Placement>>()
  for spot in offer.free_spots(layout.site) {
    if not layout.is_free(spot) { continue }
    for piece in spare { layouts.push(layout.placed + [Placement { piece, spot }]) }
    for i, placement in layout.placed {
      var moved = copy layout.placed
      moved[i] = Placement { ..placement, spot }
      layouts.push(moved)
    }
  }

  layouts
}

// Each layout takes a whole chorus to try, so the page gets a turn between one and the next.
fn howls_missing(puzzle: Site, placements: [Placement], times: Times) -> Int {
  await sleep(0s)
  sung = Chorus(plan.build(puzzle.fixed, placements))
  sung.valley.kennels.sum(
    kennel => max(0, times - outcome.times_sung(sung, kennel.husky, dinner_time))
  )
}
