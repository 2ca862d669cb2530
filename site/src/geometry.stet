// What a distance and a straight line are. This is for claims, and says it in terms of where the
// hexagons lie, without the slanting axis that grid.stet calculates on.
import ./grid { Lean, Spot, columns, distance, spot_at }

// How far across the valley a spot's center is.
pub spec fn half_steps(spot: Spot) -> Int { 2 * spot.column + spot.row % 2 }

// A hexagon touches two in its own row, two in the row above and two in the row below.
spec fn are_neighbors(one: Spot, other: Spot) -> Bool {
  offset = ((half_steps(one) - half_steps(other)).abs(), (one.row - other.row).abs())
  offset == (2, 0) or offset == (1, 1)
}

// No walk from neighbor to neighbor takes fewer steps than the distance.
pub proof fn no_walk_is_shorter(walk: [Spot]) {
  require walk.size > 0
  require every i in 1..walk.size { are_neighbors(walk[i - 1], walk[i]) }
  claim walk.size - 1 >= distance(walk[0], walk[walk.size - 1])

  if walk.size > 1 { no_walk_is_shorter(walk[..walk.size - 1]) }
}

// So some walk is just that short, and it stays in the valley.
pub proof fn some_step_gets_nearer(from: Spot, to: Spot) {
  require from != to
  claim any next: Spot {
    are_neighbors(from, next) and distance(next, to) == distance(from, to) - 1
  }

  spec next = step_toward(from, to)
  prove next is some(spot)
    and are_neighbors(from, spot)
    and distance(spot, to) == distance(from, to) - 1
}

spec fn step_toward(from: Spot, to: Spot) -> Spot? {
  down = (to.row - from.row).clamp(-1, 1)
  is_leftward = half_steps(to) < half_steps(from) or half_steps(from) == 2 * columns - 1
  across = (if is_leftward { -1 } else { 1 }) * (if down == 0 { 2 } else { 1 })
  spot_at((half_steps(from) + across) / 2, from.row + down)
}

// Divide the straight line between two spots' centers into equal steps. This says that the spot's
// hexagon, with its edge, holds the point that's `step` steps along. Lengths are multiplied by the
// count of steps, to keep them whole.
pub spec fn is_on_line(spot: Spot, from: Spot, to: Spot, step: Int) -> Bool {
  steps = distance(from, to)
  across = gap(half_steps(spot), half_steps(from), half_steps(to), step, steps)
  is_in_hexagon(across, gap(spot.row, from.row, to.row, step, steps), steps)
}

// A hexagon reaches one half step to each side, and its tips are two thirds of a row away.
pub spec fn is_in_hexagon(across: Int, down: Int, steps: Int) -> Bool {
  across.abs() <= steps and across.abs() + 3 * down.abs() <= 2 * steps
}

// A line along the valley's side runs between a spot and the outside, on every other step.
pub spec fn leans_outside(from: Spot, to: Spot, step: Int, lean: Lean) -> Bool {
  side = if lean == :one_way { 2 * columns - 1 } else { 0 }
  half_steps(from) == side and half_steps(to) == side and step % 2 == 1
}

// Just one answer meets this: a spot on the line, and if there are two, the one that it leans to.
pub spec fn is_crossed(crossed: Spot?, from: Spot, to: Spot, step: Int, lean: Lean) -> Bool {
  spot = crossed else return leans_outside(from, to, step, lean)
  not leans_outside(from, to, step, lean)
    and is_on_line(spot, from, to, step)
    and every other: Spot {
      if other != spot and is_on_line(other, from, to, step) {
        (lean == :one_way)
          == (spot.row < other.row or (spot.row == other.row and spot.column > other.column))
      }
    }
}

// How far `value` is past the point that's `step / steps` of the way, multiplied by `steps`.
pub spec fn gap(value: Int, first: Int, last: Int, step: Int, steps: Int) -> Int {
  steps * (value - first) - step * (last - first)
}
