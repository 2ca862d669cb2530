// What one press, drag and release does to the valley. It works on a draft, so it can be abandoned.
import ./grid { Spot, between }
import ./land { Terrain }
import ./plan { Piece, Plan }

pub type Tool = piece(Piece) | shovel | siren | marker

// A piece that's carried is put down afresh at each move, on the plan that lacks it.
type Grip =
  | carrying(piece: Piece, without: Plan)
  | towing(from: Spot)
  | laying(Terrain)
  | digging
  | marking(Spot)

pub type Gesture { grip: Grip, last: Spot?, pub readonly draft: Plan }

// A press on one of the player's pieces, or on their siren, picks it up, and one on free snow uses
// the tool. This returns none if the press does neither.
pub fn Gesture.press(layout: Plan, tool: Tool?, spot: Spot) -> Gesture? {
  var gesture = Gesture { grip: try grip_for(layout, tool, spot), last: none, draft: layout }
  gesture.move_to(spot)
  gesture
}

fn grip_for(layout: Plan, tool: Tool?, spot: Spot) -> Grip? {
  if tool == :shovel { return :digging }
  if tool == :marker { return :marking(spot) }
  if layout.piece_at(spot) is some(piece) { return lift(layout, piece, spot) }
  if layout.can_lift_siren(spot) { return :towing(spot) }
  if not layout.is_free(spot) { return none }

  match try tool {
    :piece(:ground(terrain)) => :laying(terrain)
    :piece(piece) => lift(layout, piece, layout.spot_of(piece))
    :shovel => :digging
    :marker => :marking(spot)
    :siren => :towing(layout.site.fixed.siren)
  }
}

fn lift(layout: Plan, piece: Piece, from: Spot?) -> Grip {
  var without = layout
  if from is some(spot) { without.clear(spot) }
  :carrying(piece, without)
}

// A piece that's dragged in from the tray. A dog who has a cabin already moves house.
pub fn Gesture.from_tray(layout: Plan, piece: Piece) -> Gesture {
  from = if piece is :cabin(_) { layout.spot_of(piece) } else { none }
  Gesture { grip: lift(layout, piece, from), last: none, draft: layout }
}

pub fn Gesture.carried(self) -> Piece? {
  if @grip is :carrying(piece, _) { piece } else { none }
}

// The spot to mark or unmark, so long as the pointer is on the one that it pressed.
pub fn Gesture.marked(self) -> Spot? {
  if @grip is :marking(spot) and @last == spot { spot } else { none }
}

// `target` is none outside the valley, where a piece that's carried goes back to the tray, and the
// siren to where it stood.
pub fn Gesture.move_to(edit self, target: Spot?) {
  match @grip {
    :carrying(piece, without) => {
      var moved = without
      if target is some(spot) and not moved.place(piece, spot) { return }
      @draft = moved
    }
    :towing(from) => _ = @draft.move_siren(target else from)
    :laying(terrain) => for spot in stroke(@last, target) {
      _ = @draft.place(:ground(terrain), spot)
    }
    :digging => for spot in stroke(@last, target) { @draft.clear(spot) }
    :marking(_) => {}
  }

  @last = target
}

// Like `move_to`, but nothing is laid or dug on the way.
pub fn Gesture.jump_to(edit self, target: Spot?) {
  @last = none
  @move_to(target)
}

// A quick pointer jumps over spots, so this fills them in.
fn stroke(from: Spot?, to: Spot?) -> List<Spot> {
  last = to else return []
  between(from else last, last, :one_way).filter_map(step => step) + [last]
}
