pub fn at(column: Column, row: Row) -> Spot { Spot { column, row } }

expect distance(at(2, 4), at(7, 4)) == 5
expect distance(at(0, 0), at(0, 10)) == 10
expect distance(at(0, 0), at(14, 10)) == 19
expect spot_at(15, 0) is none and spot_at(0, -1) is none

test "a spot has six neighbors, and those of an odd row lie further right" {
  expect all_spots.filter(spot => distance(at(4, 2), spot) == 1)
    == [at(3, 1), at(4, 1), at(3, 2), at(5, 2), at(3, 3), at(4, 3)]
  expect all_spots.filter(spot => distance(at(4, 3), spot) == 1)
    == [at(4, 2), at(5, 2), at(3, 3), at(5, 3), at(4, 4), at(5, 4)]
}

test "each spot is at its own index" (spot: Spot) { expect all_spots[spot.index()] == spot }

test "a line between two spots leans to either" {
  expect between(at(4, 2), at(4, 4), :one_way) == [some(at(4, 3))]
  expect between(at(4, 2), at(4, 4), :other_way) == [some(at(3, 3))]
}

test "a line has no gaps, and is the same from either end" (from: Spot, to: Spot, lean: Lean) {
  crossed = between(from, to, lean)
  expect crossed == between(to, from, lean).reversed()
  if from == to { return }

  line = [some(from)] + crossed + [some(to)]
  expect line.size == distance(from, to) + 1
  for i in 1..line.size {
    if line[i - 1] is some(a) and line[i] is some(b) { expect distance(a, b) == 1 }
  }
}
