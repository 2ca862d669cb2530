import ./grid { at, distance, line_by_ruler }

fn with_ground(terrain: Terrain, spots: [Spot]) -> Land {
  var land = Land()
  for spot in spots { land.set(spot, terrain) }
  land
}

test "over open snow, a sound loses one for each step" (from: Spot, to: Spot, loudness: Loudness) {
  if from == to { return }
  expect Land().carry(loudness, from, to) == max(0, loudness - distance(from, to))
}

test "woods muffle, ice carries and a ridge blocks" {
  expect with_ground(:snow, [at(3, 4)]).carry(7, at(2, 4), at(5, 4)) == 4
  expect with_ground(:woods, [at(3, 4)]).carry(7, at(2, 4), at(5, 4)) == 2
  expect with_ground(:ice, [at(3, 4)]).carry(7, at(2, 4), at(5, 4)) == 5
  expect with_ground(:ridge, [at(3, 4)]).carry(7, at(2, 4), at(5, 4)) == 0
}

test "a lake carries a small voice across the whole valley" {
  lake = with_ground(:ice, List.filled_by(13, i => at(i + 1, 4)))
  expect lake.carry(4, at(0, 4), at(14, 4)) == 3
}

test "a sound slips along the side of a ridge, but not between two" {
  expect with_ground(:ridge, [at(4, 3)]).carry(7, at(4, 2), at(4, 4)) == 5
  expect with_ground(:ridge, [at(3, 3)]).carry(7, at(4, 2), at(4, 4)) == 5
  expect with_ground(:ridge, [at(3, 3), at(4, 3)]).carry(7, at(4, 2), at(4, 4)) == 0
}

test "a sound can't go round a ridge by leaving the valley" {
  expect with_ground(:ridge, [at(0, 3)]).carry(7, at(0, 2), at(0, 4)) == 0
}

test "the ground treats both directions alike" (ground: [(Spot, Terrain)], from: Spot, to: Spot) {
  var land = Land()
  for (spot, terrain) in ground { land.set(spot, terrain) }
  expect land.carry(7, from, to) == land.carry(7, to, from)
}

// The plain model's version of `carry`, for a listener who's `steps` away.
pub fn carry_by_hand(land: Land, loudness: Int, from: Spot, to: Spot, steps: Int) -> Int {
  if from == to { return 0 }
  var best = 0
  for lean in Lean.all {
    var left = loudness
    for crossed in line_by_ruler(from, to, steps, lean) {
      match crossed.map(spot => land.tiles[spot.row * 15 + spot.column]) {
        some(:ice) => continue
        some(:snow) => left -= 1
        some(:woods) => left -= 3
        some(:ridge) | none => left = 0
      }
    }

    best = max(best, left - 1)
  }

  best
}
