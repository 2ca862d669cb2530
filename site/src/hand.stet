// The tool that the player is holding, and what their pointer or their keys do with it.
//
// A press ends in one of two ways: `release` builds its gesture, and `cancel_press` doesn't.
// `abandon_gesture` doesn't end it, but leaves it nothing to build.
import ./aim
import ./game
import ./gesture { Gesture, Tool }
import ./grid { Spot, spot_at }
import ./maker
import ./noon
import ./picture
import ./plan { Piece }
import ./pointer { Pointer, Press, Stage }
import ./scroll
import ./spotlight

var chosen: Tool? = none
var pointer = Pointer.up

// The spot that the pointer is aimed at, or the one that the arrow keys have moved to.
pub var cursor: Spot? = none

// Undo or Redo may use up the last of the ground that's chosen.
live has_run_out =
  @chosen is some(:piece(:ground(terrain))) and game.layout.left(:ground(terrain)) == 0

// With nothing chosen, a puzzle's next piece is ready to place.
pub live tool: Tool? = if maker.is_on {
  :marker
} else if @has_run_out {
  next_piece()
} else {
  @chosen else next_piece()
}

// A finger that's still on its first spot may be starting a pinch, so it doesn't hide a chorus.
live may_be_pinch =
  @pointer.is_tentative() and not @pointer.has_dragged() and noon.latest is not none

// The plan as it would be if the pointer were let go now.
pub live draft = if @may_be_pinch {
  game.layout
} else {
  @pointer.gesture()?.draft else game.layout
}

pub live valley = @draft.valley()
pub live is_busy = @pointer.gesture() is not none

// The ground that's in hand can always be laid.
tested claim if @tool is some(:piece(:ground(terrain))) { game.layout.left(:ground(terrain)) > 0 }

fn next_piece() -> Tool? {
  if game.level.kind.is_open { return none }
  :piece(try game.layout.site.pieces().first_where(piece => game.layout.left(piece) > 0))
}

pub fn choose(wanted: Tool) {
  @chosen = if @chosen == wanted { none } else { wanted }
  spotlight.pick(if @chosen is some(:piece(:cabin(husky))) { husky } else { none })
}

pub fn click_in_tray(event: PointerEvent, piece: Piece) {
  is_by_keyboard = event.click_count == 0
  if is_by_keyboard or not @pointer.has_dragged() { choose(:piece(piece)) }
}

pub fn abandon_gesture() {
  if edit @pointer is :down(press) { press.gesture = none }
}

// Empties the hand, of the tool that's chosen and of anything that's being dragged.
pub fn let_go() {
  @chosen = none
  spotlight.pick(none)
  abandon_gesture()
}

fn spot_under(event: PointerEvent) -> Spot? { picture.spot_near(aim.point_of(event)) }

// A second pointer can take over from a press, unless that has a gesture.
fn can_press(event: PointerEvent) -> Bool { event.button == 0 and not @is_busy }

fn begin_press(event: PointerEvent, stage: Stage, gesture: Gesture?) {
  @pointer = :down(Press { pointer_id: event.id, stage, is_tentative: event.touch, gesture })
}

pub fn press_in_valley(event: PointerEvent) {
  if not can_press(event) { return }
  scroll.hold()
  handle = aim.handle_under(event, @valley)
  @cursor = handle?.spot else spot_under(event)
  stage: Stage = if handle is some(held) { :on_handle(held) } else { :on_first_spot }
  gesture = if @cursor is some(spot) { Gesture.press(game.layout, @tool, spot) } else { none }
  begin_press(event, stage, gesture)
  if not @pointer.is_tentative() { confirm_press() }
}

pub fn press_in_tray(event: PointerEvent, piece: Piece) {
  if not can_press(event) { return }
  scroll.hold()
  @cursor = none
  begin_press(event, :on_first_spot, Gesture.from_tray(game.layout, piece))
}

// The part of a press that can't be taken back. A mouse does it as it goes down, and a finger as
// it's lifted.
fn confirm_press() {
  if edit @pointer is :down(press) { press.is_tentative = false }
  end_stale_chorus()
  if @cursor is not none { spotlight.pick_under_cursor() }
}

pub fn move(event: PointerEvent) {
  // Only the pointer that began a gesture can go on with it.
  if @is_busy and not @pointer.is_pressed_by(event.id) { return }
  if @pointer.is_on_handle() {
    edge = @pointer.leave_handle(aim.point_of(event)) else return

    // The pointer never crossed the spots between the piece and its handle's edge.
    move_cursor(picture.spot_near(edge), is_jump: true)
  }

  hovered = if @pointer is :down(_) { none } else { aim.handle_under(event, @valley) }
  move_cursor(hovered?.spot else spot_under(event))
}

fn move_cursor(target: Spot?, is_jump: Bool = false) {
  if target == @cursor { return }
  scroll.hold()
  @cursor = target
  if edit @pointer is :down(press) { press.drag_to(target, is_jump: is_jump) }
  end_stale_chorus()
}

pub fn release(event: PointerEvent) {
  if not @pointer.is_pressed_by(event.id) { return }
  if @pointer.is_tentative() {
    confirm_press()

    // A finger doesn't hover.
    @cursor = none
  }

  finish(@pointer.end_press() else return)
}

pub fn cancel_press() {
  _ = @pointer.end_press()
  @cursor = none
}

// The browser has taken this pointer away, which may not be the one that's pressing.
pub fn notice_cancel(event: PointerEvent) {
  if @pointer.is_pressed_by(event.id) { cancel_press() }
}

pub fn leave() {
  if not @is_busy { @cursor = none }
}

// The first press of an arrow key only brings the cursor out, at the siren.
pub fn step_cursor(across: Int, down: Int) {
  if @is_busy { return }
  @cursor = if @cursor is some(spot) {
    spot_at(spot.column + across, spot.row + down) else spot
  } else {
    @valley.siren
  }
}

// A press and a release in one, for the keyboard. That can't drag, so a tap on one of the player's
// cabins, or on their siren, chooses it, and the next tap moves it.
pub fn tap(held: Tool?) {
  spot = @cursor else return
  if @is_busy or (maker.is_on and held != :marker) { return }
  can_lift = held != :shovel and held != :marker
  if can_lift and game.layout.piece_at(spot) is some(:cabin(husky)) {
    return choose(:piece(:cabin(husky)))
  }

  if can_lift and game.layout.can_lift_siren(spot) { return choose(:siren) }
  spotlight.pick_under_cursor()
  if Gesture.press(game.layout, held, spot) is some(done) { finish(done) }
}

fn finish(done: Gesture) {
  if done.marked() is some(spot) { return maker.toggle(spot) }
  if done.draft.valley() == game.layout.valley() { return }
  if done.carried() is some(:cabin(husky)) and spotlight.picked != husky { spotlight.pick(husky) }
  game.build(done.draft)
  if @chosen == :siren { @chosen = none }
  if @chosen is some(:piece(piece)) and (piece is :cabin(_) or game.layout.left(piece) == 0) {
    @chosen = none
  }
}

// A chorus belongs to the valley that it was sung in. A finger ends it only when it's lifted.
fn end_stale_chorus() {
  if @pointer.is_tentative() { return }
  if noon.latest is some(sung) and sung.valley != @valley { noon.clear() }
}
