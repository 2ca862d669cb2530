// What the ground is made of, and how much of a sound gets across it.
import json { Json }
import ./grid { Lean, Spot, between, columns, rows }

// No voice is louder than this where it starts.
pub const loudest = 7

pub type Loudness = Int where 0 <= it <= loudest

// A sound is weaker by `loss` for each step of this ground that it crosses.
pub table Terrain | label: Str | loss: Loudness {
  snow            | "Snow"     | 1
  ice             | "Ice"      | 0
  woods           | "Woods"    | 3
  ridge           | "Ridge"    | loudest
}

pub Terrain is Json

// What can be laid on the snow, in the order of a tray.
pub const grounds: List<Terrain> = [:ice, :woods, :ridge]

pub type Land { tiles: List<Terrain> } where tiles.size == columns * rows

pub fn Land.new() -> Land {
  claim every spot: Spot { result.at(spot) == :snow }

  Land { tiles: List.filled(columns * rows, Terrain.snow) }
}

pub fn Land.at(self, spot: Spot) -> Terrain { @tiles[spot.index()] }

pub fn Land.set(edit self, spot: Spot, terrain: Terrain) {
  claim every other: Spot {
    @at(other) == if other == spot { terrain } else { (old self).at(other) }
  }

  @tiles[spot.index()] = terrain
}

// How loud a sound still is when it arrives. It goes in a straight line, takes the easier side
// where that runs between two spots, and loses 1 on its last step. Nobody is set off by their own
// voice.
pub fn Land.carry(self, loudness: Loudness, from: Spot, to: Spot) -> Int {
  claim 0 <= result < loudest and result <= loudness
  claim if from == to { result == 0 }
  claim if from != to {
    result == max(
      left_after(self, loudness, between(from, to, :one_way)),
      left_after(self, loudness, between(from, to, :other_way)),
    )
  }

  claim if every lean: Lean {
    any step in between(from, to, lean) { @ground(step) == :ridge }
  } {
    result == 0
  }

  if from == to { return 0 }
  loss = min(@loss_along(between(from, to, :one_way)), @loss_along(between(from, to, :other_way)))
  max(0, loudness - loss - 1)
}

// This is README.md's rule, written apart from Terrain's table so that a slip there is caught.
spec fn left_after(land: Land, loudness: Int, line: [Spot?]) -> Int {
  if line.any(step => step is none or is_made_of(land, step, :ridge)) { return 0 }
  snow = line.count(step => is_made_of(land, step, :snow))
  woods = line.count(step => is_made_of(land, step, :woods))
  max(0, loudness - snow - 3 * woods - 1)
}

spec fn is_made_of(land: Land, step: Spot?, terrain: Terrain) -> Bool {
  step is some(spot) and land.at(spot) == terrain
}

fn Land.loss_along(self, line: [Spot?]) -> Int {
  claim result >= 0
  claim every loudness: Loudness {
    max(0, loudness - result - 1) == left_after(self, loudness, line)
  }

  prove every count in 0..=line.size {
    part = line[..count]
    loss = part.sum(step => Int(@ground(step).loss))
    if part.any(step => step is none or is_made_of(self, step, :ridge)) {
      loss >= loudest
    } else {
      loss
        == part.count(step => is_made_of(self, step, :snow))
          + 3 * part.count(step => is_made_of(self, step, :woods))
    }
  }

  line.sum(step => Int(@ground(step).loss))
}

// The valley is walled in by mountains.
fn Land.ground(self, step: Spot?) -> Terrain { @at(step else return :ridge) }
