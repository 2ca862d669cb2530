// The proof that grid.stet's rounding finds the spots on a straight line.
import ./geometry { gap, half_steps, is_in_hexagon, is_on_line, leans_outside }
import ./grid { Lean, Spot, columns, distance, farthest, rows }

pub spec fn is_rounded(error: Int, steps: Int, rounds_up: Bool) -> Bool {
  if rounds_up { -steps < 2 * error <= steps } else { -steps <= 2 * error < steps }
}

// Rounding two axes separately doesn't always find the nearest hexagon. It does here, because each
// step of a line is a whole step along one of the three axes.
spec fn are_errors(slant: Int, row: Int, steps: Int, lean: Lean) -> Bool {
  is_rounded(slant, steps, lean == :one_way)
    and is_rounded(row, steps, lean == :other_way)
    and (slant == 0 or row == 0 or slant + row == 0)
}

proof fn one_axis_is_exact(
  across: Int,
  down: Int,
  step: Int,
  steps: Int,
  lean: Lean,
  slant: Int,
  row: Int,
) {
  require 0 < steps <= farthest
    and steps == max(max(across.abs(), down.abs()), (across + down).abs())
  require is_rounded(steps * slant - step * across, steps, lean == :one_way)
  require is_rounded(steps * row - step * down, steps, lean == :other_way)
  claim are_errors(steps * slant - step * across, steps * row - step * down, steps, lean) by {
    cases steps
  }
}

// `across` and `down` lead from the spot that rounding found to another that holds the same point.
proof fn ties_go_by_lean(slant: Int, row: Int, steps: Int, lean: Lean, across: Int, down: Int) {
  require 0 < steps <= farthest and are_errors(slant, row, steps, lean)
  require is_in_hexagon(2 * slant + row + steps * (2 * across + down), row + steps * down, steps)
  claim (across == 0 and down == 0)
    or (lean == :one_way) == (down > 0 or (down == 0 and across < 0))
}

proof fn stays_between(first: Int, last: Int, step: Int, steps: Int, top: Int) {
  require 0 <= first <= top and 0 <= last <= top and 0 < step < steps

  spec point = steps * first + step * (last - first)
  claim 0 <= point <= steps * top
  claim (point == 0) == (first == 0 and last == 0)
  claim (point == steps * top) == (first == top and last == top)
}

pub proof fn rounding_finds_the_spot(
  from: Spot,
  to: Spot,
  step: Int,
  lean: Lean,
  slant: Int,
  row: Int,
) {
  spec steps = distance(from, to)
  spec slant_error = gap(slant, from.slant(), to.slant(), step, steps)
  spec row_error = gap(row, from.row, to.row, step, steps)

  require 0 < step < steps
  require is_rounded(slant_error, steps, lean == :one_way)
  require is_rounded(row_error, steps, lean == :other_way)

  claim 0 <= row < rows
  claim (0 <= slant + row.floor_div(2) < columns) == not leans_outside(from, to, step, lean)
  claim is_in_hexagon(
    gap(2 * slant + row, half_steps(from), half_steps(to), step, steps),
    row_error,
    steps,
  )
  claim every other: Spot {
    if is_on_line(other, from, to, step) {
      (other.slant() == slant and other.row == row)
        or (lean == :one_way) == (row < other.row or (row == other.row and slant > other.slant()))
    }
  }

  one_axis_is_exact(
    to.slant() - from.slant(),
    to.row - from.row,
    step,
    steps,
    lean,
    slant - from.slant(),
    row - from.row,
  )
  prove are_errors(slant_error, row_error, steps, lean)
  prove half_steps(from) == 2 * from.slant() + from.row
    and half_steps(to) == 2 * to.slant() + to.row
  prove gap(2 * slant + row, half_steps(from), half_steps(to), step, steps)
    == 2 * slant_error + row_error
  stays_between(from.row, to.row, step, steps, rows - 1)
  stays_between(half_steps(from), half_steps(to), step, steps, 2 * columns - 1)
  prove 0 <= row < rows
  prove -1 <= 2 * slant + row <= 2 * columns
  prove if 2 * slant + row == -1 {
    half_steps(from) == 0 and half_steps(to) == 0 and lean == :other_way
  }

  prove if 2 * slant + row == 2 * columns {
    half_steps(from) == 2 * columns - 1 and half_steps(to) == 2 * columns - 1 and lean == :one_way
  }

  prove if half_steps(from) == half_steps(to) {
    steps == (to.row - from.row).abs() and row_error == 0 and (row - from.row).abs() == step
  } by {
    cases steps
  }

  prove every other: Spot {
    if is_on_line(other, from, to, step) {
      (other.slant() == slant and other.row == row)
        or (lean == :one_way) == (row < other.row or (row == other.row and slant > other.slant()))
    }
  } by {
    ties_go_by_lean(slant_error, row_error, steps, lean, other.slant() - slant, other.row - row)
  }
}
