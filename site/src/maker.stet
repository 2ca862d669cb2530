// Whether the player is making a puzzle, and what they've chosen to hand over.
import ./game
import ./grid { Spot }
import ./hand
import ./handover { Handover, Nudge }
import ./land { Terrain }
import ./offer

pub var is_on = false
pub var chosen = Handover()

pub live marked = @chosen.marked(game.layout)
pub live puzzle = offer.puzzle_from(game.layout, @chosen)

tested claim if @is_on { game.level.kind.is_open } else { @chosen == Handover() }

pub fn start() {
  hand.let_go()
  @is_on = true
  Window.focus("board")
}

pub fn stop() {
  hand.let_go()
  @is_on = false
  @chosen = Handover()
}

// The focus goes back to where it was before the start, as it would after a dialog.
pub fn cancel() {
  stop()
  Window.focus("make-puzzle")
}

pub fn toggle(spot: Spot) { @chosen.toggle(game.layout, spot) }

pub fn nudge(terrain: Terrain, way: Nudge) { @chosen.nudge(game.layout, terrain, way) }

pub fn is_marked(spot: Spot) -> Bool { @marked.any(mark => mark.spot == spot) }
