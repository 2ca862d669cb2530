pub fn at(column: Column, row: Row) -> Spot { Spot { column, row } }

expect distance(at(2, 4), at(7, 4)) == 5
expect distance(at(0, 0), at(0, 10)) == 10
expect distance(at(0, 0), at(14, 10)) == 19
expect spot_at(15, 0) is none and spot_at(0, -1) is none

test "a spot has six neighbors, and those of an odd row lie further right" {
  expect all_spots.filter(spot => distance(at(4, 2), spot) == 1)
    == [at(3, 1), at(4, 1), at(3, 2), at(5, 2), at(3, 3), at(4, 3)]
  expect all_spots.filter(spot => distance(at(4, 3), spot) == 1)
    == [at(4, 2), at(5, 2), at(3, 3), at(5, 3), at(4, 4), at(5, 4)]
}

test "each spot is at its own index" (spot: Spot) { expect all_spots[spot.index()] == spot }

test "a line between two spots leans to either" {
  expect between(at(4, 2), at(4, 4), :one_way) == [some(at(4, 3))]
  expect between(at(4, 2), at(4, 4), :other_way) == [some(at(3, 3))]
}

test "a line has no gaps, and is the same from either end" (from: Spot, to: Spot, lean: Lean) {
  crossed = between(from, to, lean)
  expect crossed == between(to, from, lean).reversed()
  if from == to { return }

  line = [some(from)] + crossed + [some(to)]
  expect line.size == distance(from, to) + 1
  for i in 1..line.size {
    if line[i - 1] is some(a) and line[i] is some(b) { expect distance(a, b) == 1 }
  }
}

// The plain model's geometry follows. It's in floating point, and calls nothing in grid.stet.
fn middle(column: Int, row: Int) -> (F64, F64) {
  (F64(column) + 0.5 * F64(row.floor_mod(2)), F64(row) * (0.75).sqrt())
}

fn length(one: (F64, F64), other: (F64, F64)) -> F64 { (one.0 - other.0).hypot(one.1 - other.1) }

// How many steps it takes to walk to each spot.
pub fn steps_by_walking(from: Spot) -> Map<Spot, Int> {
  var steps = Map<Spot, Int>(), queue = Deque<Spot>()
  steps[from] = 0
  queue.push_back(from)
  while queue.pop_front() is some(spot) {
    for row in max(spot.row - 1, 0)..=min(spot.row + 1, 10) {
      for column in max(spot.column - 1, 0)..=min(spot.column + 1, 14) {
        next = at(column, row)
        if steps.has(next) or length(middle(column, row), middle(spot.column, spot.row)) > 1.01 {
          continue
        }

        steps[next] = steps[spot] + 1
        queue.push_back(next)
      }
    }
  }

  steps
}

// Lays a ruler a hair to one side of the line, and takes the nearest spot to each of its marks.
pub fn line_by_ruler(from: Spot, to: Spot, steps: Int, lean: Lean) -> List<Spot?> {
  (first, last) = (middle(from.column, from.row), middle(to.column, to.row))
  hair = if lean == :one_way { 0.00001 } else { -0.00001 }
  var line = List<Spot?>()
  for step in 1..steps {
    part = F64(step) / F64(steps)
    mark =
      (first.0 + part * (last.0 - first.0) + hair, first.1 + part * (last.1 - first.1) - 2.0 * hair)
    (left, top) = (
      mark.0.floor().to_int_clamped(-1, 14),
      (mark.1 / (0.75).sqrt()).floor().to_int_clamped(-1, 10),
    )
    var nearest = (left, top)
    for row in top..=top + 1 {
      for column in left - 1..=left + 1 {
        if length(middle(column, row), mark) < length(middle(nearest.0, nearest.1), mark) {
          nearest = (column, row)
        }
      }
    }

    line.push(if 0 <= nearest.0 < 15 { at(nearest.0, nearest.1) } else { none })
  }

  line
}

test "every distance is found by walking, and every line by a ruler" {
  set_time_limit(120s)
  for from in all_spots {
    walked = steps_by_walking(from)
    expect walked.size == 165
    for to, steps in walked {
      expect distance(from, to) == steps
      for lean in Lean.all {
        expect between(from, to, lean) == line_by_ruler(from, to, steps, lean)
      }
    }
  }
}
