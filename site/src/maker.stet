// Whether the player is making a puzzle, and which pieces they've marked to hand over.
import ./game
import ./grid { Spot }
import ./hand
import ./offer
import ./plan { Placement }

pub var is_on = false

// A mark names its piece as well as its spot, since another tab may put something else there.
var marks: List<Placement> = []

pub live marked = offer.answer_in(game.layout, @marks)

tested claim if @is_on { game.level.is_open } else { @marks.is_empty() }

pub fn start() {
  hand.let_go()
  @is_on = true
  Window.focus("board")
}

pub fn stop() {
  hand.let_go()
  @is_on = false
  @marks = []
}

// The focus goes back to where it was before the start, as it would after a dialog.
pub fn cancel() {
  stop()
  Window.focus("make-puzzle")
}

pub fn toggle(spot: Spot) {
  mark = Placement { piece: game.layout.piece_at(spot) else return, spot }
  if @marks.has(mark) { @marks.retain(other => other != mark) } else { @marks.push(mark) }
}

pub fn is_marked(spot: Spot) -> Bool { @marked.any(mark => mark.spot == spot) }
