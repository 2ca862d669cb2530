// What the player has built in a valley, and what they may build.
import json { Json }
import ./grid { Spot }
import ./huskies { Husky }
import ./land { Terrain }
import ./valley { Kennel, Valley }

pub type Piece = cabin(Husky) | ground(Terrain)
pub data Placement { piece: Piece, spot: Spot }

pub Piece is Json
pub Placement is Json

pub fn Piece.label(self) -> Str {
  match self {
    :cabin(husky) => husky.label
    :ground(terrain) => terrain.label
  }
}

// A valley as the player finds it, with the dogs who need homes and the ground that can be laid.
pub data Site { fixed: Valley, newcomers: List<Husky> = [], supplies: List<(Terrain, Size)> = [] }

pub fn Site.allowance(self, piece: Piece) -> Size {
  match piece {
    :cabin(husky) => if @newcomers.has(husky) { 1 } else { 0 }
    :ground(terrain) => (@supplies.first_where(supply => supply.0 == terrain) else return 0).1
  }
}

// Each kind of piece that the site offers, once.
pub fn Site.pieces(self) -> List<Piece> {
  @newcomers.map(husky => Piece.cabin(husky)) + @supplies.map(supply => Piece.ground(supply.0))
}

fn Site.is_bare(self, spot: Spot) -> Bool {
  @fixed.land.at(spot) == :snow
    and spot != @fixed.siren
    and not @fixed.kennels.any(kennel => kennel.spot == spot)
}

pub type Plan { pub readonly site: Site, pub readonly placed: List<Placement> }
  // Pieces stand on bare snow, one to a spot.
  claim every placement in @placed { @site.is_bare(placement.spot) }
  claim every spot: Spot { @placed.count(placement => placement.spot == spot) <= 1 }
  // No dog has two cabins, and no more ground is laid than the site supplies.
  claim every piece: Piece { @used(piece) <= @site.allowance(piece) }

// The placements may come from storage or from a link, so any that break a rule are left out.
pub fn Plan.new(site: Site, placements: [Placement]) -> Plan {
  var plan = Plan { site, placed: [] }
  for placement in placements { _ = plan.place(placement.piece, placement.spot) }
  plan
}

fn Plan.used(self, piece: Piece) -> Size { @placed.count(placement => placement.piece == piece) }

pub fn Plan.left(self, piece: Piece) -> Int { @site.allowance(piece) - @used(piece) }

pub fn Plan.piece_at(self, spot: Spot) -> Piece? {
  (try @placed.first_where(placement => placement.spot == spot)).piece
}

pub fn Plan.spot_of(self, piece: Piece) -> Spot? {
  (try @placed.first_where(placement => placement.piece == piece)).spot
}

pub fn Plan.is_free(self, spot: Spot) -> Bool {
  @site.is_bare(spot) and not @placed.any(placement => placement.spot == spot)
}

pub fn Plan.homeless(self) -> List<Husky> {
  @site.newcomers.filter(husky => @left(:cabin(husky)) > 0)
}

pub fn Plan.place(edit self, piece: Piece, spot: Spot) -> Bool {
  claim result == old (@is_free(spot) and @left(piece) > 0)
  claim if result {
    @placed == old @placed + [Placement { piece, spot }]
  } else {
    @placed == old @placed
  }

  if not @is_free(spot) or @left(piece) <= 0 { return false }
  @placed.push(Placement { piece, spot })
  true
}

pub fn Plan.clear(edit self, spot: Spot) {
  claim @placed == (old @placed).filter(placement => placement.spot != spot)

  @placed.retain(placement => placement.spot != spot)
}

// The valley with everything built.
pub fn Plan.valley(self) -> Valley { build(@site.fixed, @placed) }

pub fn build(ground: Valley, placements: [Placement]) -> Valley {
  var built = ground
  for placement in placements {
    match placement.piece {
      :cabin(husky) => built.kennels.push(Kennel { husky, spot: placement.spot })
      :ground(terrain) => built.land.set(placement.spot, terrain)
    }
  }

  // The order in which pieces were placed mustn't make two valleys differ.
  built.kennels.sort_by(kennel => kennel.spot.index())
  built
}
