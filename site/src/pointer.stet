// What the mouse, a pen or a finger is doing in the valley or the tray. hand.stet acts on it.
import ./aim { Handle }
import ./gesture { Gesture }
import ./grid { Spot }
import ./picture { Point }

// A pointer is `dropped` from the end of a drag until the next press. A drag from the tray ends
// with a click on the button where it began, and this is how that's told from a real click.
pub type Pointer = up | down(Press) | dropped

// A press goes through these in order, and only begins with the first if it's on a handle. It has
// been dragged once it has moved the cursor to another spot, or into or out of the valley.
pub type Stage = on_handle(Handle) | on_first_spot | dragged

// Any stage can be tentative or not, and can have a gesture or not.
pub data Press {
  pointer_id: Int,
  stage: Stage,
  // A finger's press is tentative until it's lifted, since it may yet be canceled or become a
  // pinch.
  is_tentative: Bool,
  // This is none if the press found nothing to do, or its gesture has been abandoned.
  gesture: Gesture?,
}

pub fn Pointer.gesture(self) -> read Gesture? {
  if self is :down(press) { press.gesture } else { none }
}

pub fn Pointer.is_pressed_by(self, id: Int) -> Bool {
  self is :down(press) and press.pointer_id == id
}

pub fn Pointer.is_tentative(self) -> Bool { self is :down(press) and press.is_tentative }

pub fn Pointer.is_on_handle(self) -> Bool { self is :down(press) and press.stage is :on_handle(_) }

// Whether the press that's going on, or else the last one, has been dragged.
pub fn Pointer.has_dragged(self) -> Bool {
  if self is :down(press) { press.stage is :dragged } else { self is :dropped }
}

// Follows a press that's on a handle, and returns where this move takes it off, if it does.
pub fn Pointer.leave_handle(edit self, to: Point) -> Point? {
  :down(press) = edit self else return none
  :on_handle(handle) = edit press.stage else return none
  edge = try handle.follow(to)
  press.stage = :on_first_spot
  edge
}

// After a jump, nothing is laid or dug on the spots in between.
pub fn Press.drag_to(edit self, target: Spot?, is_jump: Bool) {
  @stage = :dragged
  if edit @gesture is some(gesture) {
    if is_jump { gesture.jump_to(target) } else { gesture.move_to(target) }
  }
}

// Every press ends here, whether it's released or canceled. This returns its gesture.
pub fn Pointer.end_press(edit self) -> Gesture? {
  after: Pointer = if @has_dragged() { :dropped } else { :up }
  if replace(edit self, after) is :down(press) { press.gesture } else { none }
}
