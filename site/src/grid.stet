// The valley's floor is a grid of hexagons, in which each odd row is shifted half a step right.
import json { Json }
import ./geometry { gap, is_crossed }
import ./rounding { is_rounded, rounding_finds_the_spot }

pub const columns = 15
pub const rows = 11

pub type Column = Int where 0 <= it < columns
pub type Row = Int where 0 <= it < rows

pub data Spot { column: Column, row: Row }
pub Spot is Json

// Returns none for a column or a row that's off the grid.
pub fn spot_at(column: Int, row: Int) -> Spot? {
  Spot { column: try Column.of(column), row: try Row.of(row) }
}

// These are in reading order, which is also from the back of the picture to the front.
pub const all_spots: List<Spot> =
  List.filled_by(columns * rows, index => Spot { column: index % columns, row: index / columns })

pub fn Spot.index(self) -> Size { @row * columns + @column }

// Counts along an axis that slants with the rows, on which straight lines are simple.
pub fn Spot.slant(self) -> Int { @column - @row / 2 }

// From corner to corner.
pub const farthest = columns - 1 + rows / 2

// The fewest steps from one spot to another, as geometry.stet proves.
pub fn distance(from: Spot, to: Spot) -> Int {
  claim 0 <= result <= farthest
  claim (result == 0) == (from == to)

  across = to.slant() - from.slant()
  down = to.row - from.row
  max(max(across.abs(), down.abs()), (across + down).abs())
}

// A line that runs exactly between two spots has to lean to one of them. One way is to the spot
// that's further back, or further right in the same row.
pub type Lean = one_way | other_way

// The spots that a straight line crosses, without its ends. At the valley's sides a line can lean
// off the grid, and those steps are none.
pub fn between(from: Spot, to: Spot, lean: Lean) -> List<Spot?> {
  claim result.size == max(distance(from, to) - 1, 0)
  claim every i, crossed in result { is_crossed(crossed, from, to, i + 1, lean) }

  steps = distance(from, to)
  var crossed = List<Spot?>()
  for step in 1..steps { crossed.push(crossing(from, to, step, steps, lean)) }
  crossed
}

fn crossing(from: Spot, to: Spot, step: Int, steps: Int, lean: Lean) -> Spot? {
  proved require steps == distance(from, to) and 0 < step < steps
  claim is_crossed(result, from, to, step, lean)

  slant = blend(from.slant(), to.slant(), step, steps, rounds_up: lean == :one_way)
  row = blend(from.row, to.row, step, steps, rounds_up: lean == :other_way)

  proof rounding_finds_the_spot(from, to, step, lean, slant, row)
  spot_at(slant + row.floor_div(2), row)
}

// The whole number nearest to `step / steps` of the way from `first` to `last`.
fn blend(first: Int, last: Int, step: Int, steps: Int, rounds_up: Bool = true) -> Int {
  proved require steps > 0
  claim is_rounded(gap(result, first, last, step, steps), steps, rounds_up)

  half = if rounds_up { steps } else { steps - 1 }
  (2 * (first * (steps - step) + last * step) + half).floor_div(2 * steps)
}
