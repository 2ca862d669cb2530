// A level: the valley that the player starts from, what they may build there, and what wins.
import ./chorus { Chorus }
import ./grid { Spot, columns, rows }
import ./huskies { Husky }
import ./land { Terrain }
import ./letters { ValleyMap }
import ./outcome
import ./plan { Placement, Plan, Site }
import ./valley { Beat }

// A supply that can't run out.
pub const plenty = columns * rows

// The page has words for singing once and twice.
pub type Times = Int where 1 <= it <= 2

// In an open valley, the siren and the pieces on the map are the player's to move.
pub table Kind   | is_open: Bool {
  puzzle         | false
  own_valley     | true
  friends_valley | true
  friends_puzzle | false
}

pub data Level {
  // Saved plans are kept under this name.
  id: Text,
  kind: Kind = :puzzle,
  title: Text,
  story: Text,
  hint: Text = "",
  map: ValleyMap,
  newcomers: List<Husky> = [],
  supplies: List<(Terrain, Size)> = [],
  // How often each dog has to sing, for the prize.
  times: Times = 1,
}

pub fn Level.site(self) -> Site {
  fixed = if @kind.is_open { @map.bare() } else { @map.built() }
  Site { fixed, newcomers: @newcomers, supplies: @supplies, can_move_siren: @kind.is_open }
}

// The level with the player's pieces, and with the siren where they've moved it, if they have.
pub fn Level.plan(self, placements: [Placement], siren: Spot? = none) -> Plan {
  // Not even a save that was edited by hand moves a puzzle's siren.
  claim if not @kind.is_open { result.site == @site() and not result.site.can_move_siren }
  claim if @kind.is_open and siren is some(spot) { result.site.fixed.siren == spot }

  var site = @site()
  if @kind.is_open and siren is some(spot) { site.fixed.siren = spot }
  Plan(site, placements)
}

pub fn Level.first_plan(self) -> Plan { @plan(@first_placements()) }

// What the player starts with.
pub fn Level.first_placements(self) -> List<Placement> {
  if @kind.is_open { @map.placements() } else { [] }
}

// The dogs who have to be housed, and to sing. In an open valley, the player chooses who lives
// there.
pub fn Level.expected(self) -> List<Husky> {
  if @kind.is_open { [] } else { @newcomers }
}

// Whether the chorus has earned this level's prize by this beat.
pub fn Level.is_won(self, chorus: Chorus, beat: Beat) -> Bool {
  spec kennels = chorus.valley.kennels
  claim result
    == (kennels.size > 0
      and (every kennel in kennels { has_sung(chorus, kennel.husky, @times, beat) })
      and (@kind.is_open or every husky in @newcomers { has_sung(chorus, husky, @times, beat) }))

  // A puzzle is never won by leaving an awkward dog in the tray.
  claim if result and not @kind.is_open {
    every husky in @newcomers {
      any kennel in kennels { kennel.husky == husky }
    }
  }

  outcome.is_won(chorus, @expected(), @times, beat)
}

spec fn has_sung(chorus: Chorus, husky: Husky, times: Int, beat: Beat) -> Bool {
  chorus.howls.count(howl => howl.kennel.husky == husky and howl.start <= beat) >= times
}
