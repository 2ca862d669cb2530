// What the player is holding, and what their pointer is doing to the valley.
import ./aim { Handle }
import ./game
import ./gesture { Gesture, Tool }
import ./grid { Spot, spot_at }
import ./maker
import ./noon
import ./picture
import ./plan { Piece }
import ./scroll
import ./spotlight

// A handle counts as its piece's spot while the pointer hovers, and in a press that began on it and
// hasn't left.
type Pointer = hovering | holding(Handle) | dragging

var pointer = Pointer.hovering
var chosen: Tool? = none
var gesture: Gesture? = none

// Only the pointer that began a gesture can go on with it.
var pointer_id: Int? = none
var is_finger_down = false

// A drag from the tray ends with a click on the button where it began, which has to be ignored.
var has_dragged = false

// The spot that the pointer is aimed at, or the one that the arrow keys have moved to.
pub var cursor: Spot? = none

// Undo or Redo may use up the last of the ground that's chosen.
live has_run_out =
  @chosen is some(:piece(:ground(terrain))) and game.layout.left(:ground(terrain)) == 0

// With nothing chosen, a puzzle's next piece is ready to place.
pub live tool: Tool? = if maker.is_on {
  :marker
} else if @has_run_out {
  next_piece()
} else {
  @chosen else next_piece()
}

// A finger that's still on its first spot may be starting a pinch, so it doesn't hide a chorus.
live may_be_pinch = @is_finger_down and not @has_dragged and noon.latest is not none

// The plan as it would be if the pointer were let go now.
pub live draft = if @may_be_pinch { game.layout } else { @gesture?.draft else game.layout }
pub live valley = @draft.valley()
pub live is_busy = @gesture is not none

// The ground that's in hand can always be laid.
tested claim if @tool is some(:piece(:ground(terrain))) { game.layout.left(:ground(terrain)) > 0 }

fn next_piece() -> Tool? {
  if game.level.kind.is_open { return none }
  :piece(try game.layout.site.pieces().first_where(piece => game.layout.left(piece) > 0))
}

pub fn choose(wanted: Tool) {
  @chosen = if @chosen == wanted { none } else { wanted }
  spotlight.pick(if @chosen is some(:piece(:cabin(husky))) { husky } else { none })
}

pub fn click_in_tray(event: PointerEvent, piece: Piece) {
  is_by_keyboard = event.click_count == 0
  if is_by_keyboard or not @has_dragged { choose(:piece(piece)) }
}

pub fn abandon() { @gesture = none }

pub fn let_go() {
  @chosen = none
  spotlight.pick(none)
  abandon()
}

fn spot_under(event: PointerEvent) -> Spot? { picture.spot_near(aim.point_of(event)) }

fn follow(event: PointerEvent) {
  scroll.hold()
  @pointer = :dragging
  @pointer_id = event.id
  @is_finger_down = event.touch
  @has_dragged = false
}

pub fn press(event: PointerEvent) {
  if event.button != 0 or @gesture is not none { return }
  follow(event)
  handle = aim.handle_under(event, @valley)
  if handle is some(held) { @pointer = :holding(held) }
  @cursor = handle?.spot else spot_under(event)
  @gesture = Gesture.press(game.layout, @tool, @cursor else return)
  end_stale_chorus()
  if not @is_finger_down { spotlight.pick_under_cursor() }
}

pub fn press_in_tray(event: PointerEvent, piece: Piece) {
  if event.button != 0 or @gesture is not none { return }
  follow(event)
  @cursor = none
  @gesture = Gesture.from_tray(game.layout, piece)
}

pub fn move(event: PointerEvent) {
  if @gesture is not none and event.id != @pointer_id { return }
  if edit @pointer is :holding(handle) {
    edge = handle.follow(aim.point_of(event)) else return
    @pointer = :dragging

    // The pointer never crossed the spots between the piece and its handle's edge.
    move_cursor(picture.spot_near(edge), is_jump: true)
  }

  hovered = if @pointer is :hovering { aim.handle_under(event, @valley) } else { none }
  move_cursor(hovered?.spot else spot_under(event))
}

fn move_cursor(target: Spot?, is_jump: Bool = false) {
  if target == @cursor { return }
  scroll.hold()
  @cursor = target
  @has_dragged = true
  if edit @gesture is some(active) {
    if is_jump { active.jump_to(target) } else { active.move_to(target) }
  }

  end_stale_chorus()
}

pub fn release(event: PointerEvent) {
  if event.id != @pointer_id { return }
  @pointer = :hovering

  // A touch can't be canceled now, so it does what a mouse would have done as it was pressed.
  if @is_finger_down {
    @is_finger_down = false
    end_stale_chorus()
    if @cursor is not none { spotlight.pick_under_cursor() }
    @cursor = none
  }

  finish(@gesture.take() else return)
}

pub fn cancel(event: PointerEvent) {
  if event.id == @pointer_id { forget_press() }
}

pub fn forget_press() {
  @pointer = :hovering
  @pointer_id = none
  @is_finger_down = false
  @gesture = none
  @cursor = none
}

pub fn leave() {
  if @gesture is none { @cursor = none }
}

// The first press of an arrow key only brings the cursor out, at the siren.
pub fn step_cursor(across: Int, down: Int) {
  if @is_busy { return }
  @cursor = if @cursor is some(spot) {
    spot_at(spot.column + across, spot.row + down) else spot
  } else {
    @valley.siren
  }
}

// A press and a release in one, for the keyboard. That can't drag, so a tap on one of the player's
// cabins, or on their siren, chooses it, and the next tap moves it.
pub fn tap(held: Tool?) {
  spot = @cursor else return
  if @is_busy or (maker.is_on and held != :marker) { return }
  can_lift = held != :shovel and held != :marker
  if can_lift and game.layout.piece_at(spot) is some(:cabin(husky)) {
    return choose(:piece(:cabin(husky)))
  }

  if can_lift and game.layout.can_lift_siren(spot) { return choose(:siren) }
  spotlight.pick_under_cursor()
  if Gesture.press(game.layout, held, spot) is some(done) { finish(done) }
}

fn finish(done: Gesture) {
  if done.marked() is some(spot) { return maker.toggle(spot) }
  if done.draft.valley() == game.layout.valley() { return }
  if done.carried() is some(:cabin(husky)) and spotlight.picked != husky { spotlight.pick(husky) }
  game.build(done.draft)
  if @chosen == :siren { @chosen = none }
  if @chosen is some(:piece(piece)) and (piece is :cabin(_) or game.layout.left(piece) == 0) {
    @chosen = none
  }
}

// A chorus belongs to the valley that it was sung in. A finger ends it only when it's lifted.
fn end_stale_chorus() {
  if not @is_finger_down and noon.latest is some(sung) and sung.valley != @valley { noon.clear() }
}
