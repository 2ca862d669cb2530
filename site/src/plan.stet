// What the player has built in a valley, and what they may build.
import json { Json }
import ./grid { Spot }
import ./huskies { Husky }
import ./land { Land, Terrain }
import ./valley { Kennel, Valley }

pub type Piece = cabin(Husky) | ground(Terrain)
pub data Placement { piece: Piece, spot: Spot }

pub Piece is Json
pub Placement is Json

pub fn Piece.label(self) -> Str {
  match self {
    :cabin(husky) => husky.label
    :ground(terrain) => terrain.label
  }
}

// A valley as the player finds it, with the dogs who need homes and the ground that can be laid.
pub data Site {
  fixed: Valley,
  newcomers: List<Husky> = [],
  supplies: List<(Terrain, Size)> = [],
  can_move_siren: Bool = false,
}

pub fn Site.allowance(self, piece: Piece) -> Size {
  claim match piece {
    :cabin(husky) => result <= 1 and (result == 1) == @newcomers.has(husky)
    :ground(terrain) => @supplies.has((terrain, result))
      or (result == 0 and every supply in @supplies { supply.0 != terrain })
  }

  match piece {
    :cabin(husky) => if @newcomers.has(husky) { 1 } else { 0 }
    :ground(terrain) => (@supplies.first_where(supply => supply.0 == terrain) else return 0).1
  }
}

// Each kind of piece that the site offers, once.
pub fn Site.pieces(self) -> List<Piece> {
  @newcomers.map(husky => Piece.cabin(husky)) + @supplies.map(supply => Piece.ground(supply.0))
}

pub fn Site.piece_count(self) -> Int { @pieces().sum(piece => Int(@allowance(piece))) }

spec fn is_taken(fixed: Valley, spot: Spot) -> Bool {
  fixed.land.at(spot) is :ice | :woods | :ridge
    or spot == fixed.siren
    or any kennel in fixed.kennels { kennel.spot == spot }
}

fn Site.is_bare(self, spot: Spot) -> Bool {
  claim result == not is_taken(@fixed, spot)

  @fixed.land.at(spot) == :snow
    and spot != @fixed.siren
    and not @fixed.kennels.any(kennel => kennel.spot == spot)
}

pub type Plan { pub readonly site: Site, pub readonly placed: List<Placement> }
  // Pieces stand on bare snow, one to a spot.
  claim every placement in @placed { @site.is_bare(placement.spot) }
  claim every spot: Spot { @placed.count(placement => placement.spot == spot) <= 1 }
  // No dog has two cabins, and no more ground is laid than the site supplies.
  claim every piece: Piece { @used(piece) <= @site.allowance(piece) }

// The placements may come from storage or from a link, so any that break a rule are left out.
pub fn Plan.new(site: Site, placements: [Placement]) -> Plan {
  claim result.site == site
  claim every placement in result.placed { placements.has(placement) }
  claim every placement in placements {
    result.placed.has(placement)
      or not result.is_free(placement.spot)
      or result.left(placement.piece) <= 0
  }

  var plan = Plan { site, placed: [] }
  for placement in placements { _ = plan.place(placement.piece, placement.spot) }
  plan
}

fn Plan.used(self, piece: Piece) -> Size { @placed.count(placement => placement.piece == piece) }

pub fn Plan.left(self, piece: Piece) -> Int {
  claim result + @placed.count(placement => placement.piece == piece) == @site.allowance(piece)

  @site.allowance(piece) - @used(piece)
}

pub fn Plan.piece_at(self, spot: Spot) -> Piece? {
  (try @placed.first_where(placement => placement.spot == spot)).piece
}

pub fn Plan.spot_of(self, piece: Piece) -> Spot? {
  (try @placed.first_where(placement => placement.piece == piece)).spot
}

pub fn Plan.is_free(self, spot: Spot) -> Bool {
  claim result
    == (not is_taken(@site.fixed, spot) and every placement in @placed { placement.spot != spot })

  @site.is_bare(spot) and not @placed.any(placement => placement.spot == spot)
}

pub fn Plan.homeless(self) -> List<Husky> {
  claim every husky: Husky {
    result.has(husky)
      == (@site.newcomers.has(husky)
        and every placement in @placed { placement.piece != :cabin(husky) })
  }

  @site.newcomers.filter(husky => @left(:cabin(husky)) > 0)
}

pub fn Plan.place(edit self, piece: Piece, spot: Spot) -> Bool {
  claim @site == old @site
  claim result == old (@is_free(spot) and @left(piece) > 0)
  claim if result {
    @placed == old @placed + [Placement { piece, spot }]
  } else {
    @placed == old @placed
  }

  if not @is_free(spot) or @left(piece) <= 0 { return false }
  @placed.push(Placement { piece, spot })
  true
}

pub fn Plan.clear(edit self, spot: Spot) {
  claim @site == old @site
  claim @placed == (old @placed).filter(placement => placement.spot != spot)

  @placed.retain(placement => placement.spot != spot)
}

pub fn Plan.can_lift_siren(self, spot: Spot) -> Bool {
  @site.can_move_siren and spot == @site.fixed.siren
}

pub fn Plan.move_siren(edit self, spot: Spot) -> Bool {
  claim result == old (@site.can_move_siren and @is_free(spot))
  claim @site.fixed.siren == if result { spot } else { old @site.fixed.siren }
  claim @site == Site { ..old @site, fixed: Valley { ..old @site.fixed, siren: @site.fixed.siren } }
  claim @placed == old @placed

  if not @site.can_move_siren or not @is_free(spot) { return false }
  @site.fixed.siren = spot
  true
}

// The valley with everything built.
pub fn Plan.valley(self) -> Valley {
  claim is_built(result, @site.fixed, @placed)
  claim every placement in @placed {
    if placement.piece is :ground(terrain) { result.land.at(placement.spot) == terrain }
  }

  build(@site.fixed, @placed)
}

// The valley has just the cabins that were there or were placed, in reading order, and its ground
// is changed only to what was laid on it.
spec fn is_built(built: Valley, ground: Valley, placements: [Placement]) -> Bool {
  built.siren == ground.siren
    and is_permutation(built.kennels, ground.kennels + placements.filter_map(kennel_of))
    and (every i in 1..built.kennels.size {
      (one, next) = (built.kennels[i - 1].spot, built.kennels[i].spot)
      one.row < next.row or (one.row == next.row and one.column <= next.column)
    })
    and is_laid(built.land, ground.land, placements)
}

spec fn kennel_of(placement: Placement) -> Kennel? {
  if placement.piece is :cabin(husky) { Kennel { husky, spot: placement.spot } } else { none }
}

spec fn is_laid(land: Land, before: Land, placements: [Placement]) -> Bool {
  every spot: Spot {
    if any placement in placements { placement.spot == spot and placement.piece is :ground(_) } {
      placements.has(Placement { piece: :ground(land.at(spot)), spot })
    } else {
      land.at(spot) == before.at(spot)
    }
  }
}

pub fn build(ground: Valley, placements: [Placement]) -> Valley {
  claim is_built(result, ground, placements)

  var built = ground
  for i, placement in placements {
    invariant built.siren == ground.siren and is_laid(built.land, ground.land, placements[..i])

    match placement.piece {
      :cabin(husky) => built.kennels.push(Kennel { husky, spot: placement.spot })
      :ground(terrain) => built.land.set(placement.spot, terrain)
    }
  }

  // The order in which pieces were placed mustn't make two valleys differ.
  built.kennels.sort_by(kennel => kennel.spot.index())
  built
}
