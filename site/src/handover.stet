// What a puzzle's maker has chosen to hand over: the marked pieces, and a count of each ground.
import ./grid { Spot }
import ./huskies { Husky }
import ./land { Terrain, grounds }
import ./plan { Piece, Placement, Plan }

// Marking can take a count past this, but its + can't.
const plus_limit = 20

// Another tab may change the valley at any time. So a mark names its piece as well as its spot, and
// a count is kept as its difference from the number of marked pieces that still stand.
pub type Handover { pub readonly marks: List<Placement>, differences: Map<Terrain, Int> }

pub fn Handover.new(marks: [Placement] = []) -> Handover {
  claim every layout: Plan {
    every terrain: Terrain {
      result.count(layout, terrain)
        == layout.placed.count(it => it.piece == :ground(terrain) and marks.has(it))
    }
  }

  Handover { marks, differences: Map() }
}

// The marks whose pieces still stand where they were marked. These are the maker's own answer.
pub fn Handover.marked(self, layout: Plan) -> List<Placement> {
  claim every placement: Placement {
    result.has(placement) == (layout.placed.has(placement) and @marks.has(placement))
  }

  layout.placed.filter(placement => @marks.has(placement))
}

fn Handover.marked_count(self, layout: Plan, terrain: Terrain) -> Size {
  layout.placed.count(placement => placement.piece == :ground(terrain) and @marks.has(placement))
}

pub fn Handover.count(self, layout: Plan, terrain: Terrain) -> Size {
  max(0, @marked_count(layout, terrain) + (@differences.get(terrain) else 0))
}

fn Handover.set_count(edit self, layout: Plan, terrain: Terrain, count: Size) {
  @differences[terrain] = count - @marked_count(layout, terrain)
}

pub fn Handover.toggle(edit self, layout: Plan, spot: Spot) {
  spec chosen = layout.piece_at(spot)
  claim every mark: Placement {
    @marks.has(mark) == (old @marks.has(mark) != (mark.spot == spot and mark.piece == chosen))
  }

  claim every terrain: Terrain {
    before = (old self).count(layout, terrain)
    @count(layout, terrain)
      == if chosen != :ground(terrain) {
        before
      } else if @marks.has(Placement { piece: :ground(terrain), spot }) {
        before + 1
      } else {
        max(0, before - 1)
      }
  }

  mark = Placement { piece: layout.piece_at(spot) else return, spot }
  was = copy self
  if @marks.has(mark) { @marks.retain(other => other != mark) } else { @marks.push(mark) }
  if mark.piece is :ground(terrain) {
    step = if @marks.has(mark) { 1 } else { -1 }
    @set_count(layout, terrain, max(0, was.count(layout, terrain) + step))
  }
}

// What the buttons on either side of a count do to it.
pub table Nudge | label: Str | step: Int {
  less          | "Less"     | -1
  more          | "More"     | 1
}

pub fn Nudge.is_allowed(self, count: Size) -> Bool {
  match self {
    :less => count > 0
    :more => count < plus_limit
  }
}

pub fn Handover.nudge(edit self, layout: Plan, terrain: Terrain, nudge: Nudge) {
  spec before = (old self).count(layout, terrain)
  claim @count(layout, terrain) == match nudge {
    :less => max(0, before - 1)
    :more => if before >= 20 { before } else { before + 1 }
  }

  claim @marks == old @marks
  claim every other: Terrain {
    other == terrain or @count(layout, other) == (old self).count(layout, other)
  }

  count = @count(layout, terrain)
  if nudge.is_allowed(count) { @set_count(layout, terrain, count + nudge.step) }
}

// Every piece that the friend gets.
pub fn Handover.tray(self, layout: Plan) -> List<Piece> {
  claim every terrain in grounds {
    result.count(piece => piece == :ground(terrain)) == @count(layout, terrain)
  }

  claim every husky: Husky {
    result.has(:cabin(husky)) == @marked(layout).any(mark => mark.piece == :cabin(husky))
  }

  var tray = @marked(layout).map(mark => mark.piece).filter(piece => piece is :cabin(_))
  for terrain in grounds { tray.grow_by(@count(layout, terrain), :ground(terrain)) }
  tray
}
