// The level that's being played, and how the player is doing in it.
import extra/undo { History }
import ./hand
import ./levels
import ./noon
import ./outcome
import ./plan { Placement, Plan }

var placements: List<Placement> = []
var history = History<List<Placement>>.new()

pub live level = levels.puzzles[0]
pub live layout = Plan(@level.site(), @placements)
pub live can_undo = @history.can_undo()
pub live can_redo = @history.can_redo()

// This counts the newcomers, whether or not they have cabins yet.
pub live dog_count = @layout.site.fixed.kennels.size + @level.newcomers.size

pub live joined = if noon.performance is some(sung) {
  outcome.joined(sung, @level.times, noon.beat)
} else {
  0
}

pub fn sound_siren() {
  hand.let_go()
  noon.play(@layout.valley())
}

// Replaces the player's pieces, as a step that can be undone.
pub fn build(placed: [Placement]) {
  @history.record(@layout.placed)
  keep(placed)
}

pub fn undo() {
  var placed = copy @layout.placed
  if @history.undo(edit placed) { keep(placed) }
}

pub fn redo() {
  var placed = copy @layout.placed
  if @history.redo(edit placed) { keep(placed) }
}

fn keep(placed: [Placement]) {
  hand.abandon()
  noon.clear()
  @placements = placed
}
