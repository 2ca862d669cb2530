// What the pointer is on.
import browser
import page
import ./grid { Spot }
import ./picture { Point }
import ./valley { Valley }

// A tag, or the siren's head, is drawn over other spots, but it's a handle for the piece on `spot`.
// The corners are those of the box in which it was drawn, and the pointer was last seen at `held`.
pub type Handle { pub readonly spot: Spot, top_left: Point, bottom_right: Point, held: Point }

pub fn point_of(event: PointerEvent) -> Point { in_picture(event.client_x, event.client_y) }

// These hide what's behind them, unlike a glow, a shadow, an arrow or the cursor.
const solid_shapes = ".tag rect, #siren .horns *, .home path, .home rect, .home .dog *"

// The style sheet decides how a handle is drawn, so the browser is asked what's on top.
pub fn handle_under(event: PointerEvent, valley: Valley) -> Handle? {
  shapes = document.elements_from_point(event.client_x, event.client_y)
  on_top = try shapes.first_where(shape => shape.matches(solid_shapes))
  drawing = try on_top.closest(".tag, .horns")
  spot = if drawing.get_attribute("data-tag") is some(dog) {
    try valley.kennels.first_where(kennel => kennel.husky.label == dog)?.spot
  } else {
    valley.siren
  }

  box = drawing.get_bounding_client_rect()
  Handle {
    spot,
    top_left: in_picture(box.left, box.top),
    bottom_right: in_picture(box.right, box.bottom),
    held: point_of(event),
  }
}

// Follows the pointer in a straight line, and returns where that leaves the handle, if it does.
pub fn Handle.follow(edit self, to: Point) -> Point? {
  across = share_within(@held.x, to.x, @top_left.x, @bottom_right.x)
  down = share_within(@held.y, to.y, @top_left.y, @bottom_right.y)
  share = min(across, down)
  @held = Point { x: @held.x + (to.x - @held.x) * share, y: @held.y + (to.y - @held.y) * share }
  if share < 1.0 { @held } else { none }
}

// How much of a move is made before it passes `low` or `high`, from 0 to 1.
fn share_within(from: F64, to: F64, low: F64, high: F64) -> F64 {
  if to == from { 1.0 } else { ((to.clamp(low, high) - from) / (to - from)).clamp(0.0, 1.0) }
}

// Where a point of the window is in the picture.
fn in_picture(x: F64, y: F64) -> Point {
  box = page.rect("#board") else panic("the valley is always drawn")
  scale = picture.width / box.width
  Point { x: (x - box.x) * scale, y: (y - box.y) * scale }
}
