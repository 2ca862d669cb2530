// Where each spot is in the picture. The rows are squeezed, as if seen from a hillside.
import ./grid { Spot, all_spots }

pub const width = 1000.0
pub const height = 680.0

pub const column_step = 62.0
pub const row_step = 48.0
const first_center = Point { x: 50.0, y: 150.0 }

// The outline of one spot, around its center.
pub const hexagon = "M0 -32 31 -16V16L0 32 -31 16V-16Z"

pub data Point { x: F64, y: F64 }

pub fn Point.distance_to(self, other: Point) -> F64 { (other.x - @x).hypot(other.y - @y) }

pub fn center(spot: Spot) -> Point {
  Point {
    x: first_center.x + column_step * (F64(spot.column) + F64(spot.row % 2) / 2.0),
    y: first_center.y + row_step * F64(spot.row),
  }
}

// An SVG transform that moves a drawing's origin to the spot.
pub fn moved_to(spot: Spot) -> Text { "translate({center(spot).x} {center(spot).y})" }

// Returns none for a point in the sky, or outside the picture.
pub fn spot_near(point: Point) -> Spot? {
  nearest = try all_spots.min_by(spot => center(spot).distance_to(point))
  if center(nearest).distance_to(point) > column_step * 0.7 { return none }
  nearest
}

// A number from -1 to 1 that looks random, but is always the same for a spot, so trees stay put.
pub fn wobble(spot: Spot, salt: Int) -> F64 {
  F64((spot.index() * spot.index() * 31 + spot.index() * 17 * salt + salt * 57) % 41) / 20.0 - 1.0
}

test "the middle of a spot is nearest to that spot" (spot: Spot) {
  expect spot_near(center(spot)) == spot
}

expect spot_near(Point { x: 500.0, y: 40.0 }) is none
expect spot_near(Point { x: 1100.0, y: 300.0 }) is none
