import ./grid { at }
import ./levels
import ./plan { Placement, small_plan }

const nova = Piece.cabin(:nova)
const ridge = Piece.ground(:ridge)

fn drag(layout: Plan, tool: Tool?, first: Spot, rest: [Spot?]) -> Plan {
  var gesture = Gesture.press(layout, tool, first) else return layout
  for target in rest { gesture.move_to(target) }
  gesture.draft
}

test "a cabin that's dragged over a neighbor stays on the last free spot" {
  built = drag(small_plan(), :piece(nova), at(2, 4), [at(3, 4), at(4, 4)])
  expect built.placed.size == 1 and built.spot_of(nova) == at(3, 4)
}

test "a cabin that's dragged out of the valley goes back to the tray" {
  built = drag(small_plan(), :piece(nova), at(2, 4), [])
  expect drag(built, none, at(2, 4), [none]).homeless() == [:nova]
  expect drag(built, none, at(2, 4), [none, at(1, 1)]).spot_of(nova) == at(1, 1)
}

test "a quick stroke lays ground on the spots that it skips, until the supply runs out" {
  built = drag(small_plan(), :piece(ridge), at(3, 4), [at(9, 4)])
  expect built.placed.map(placement => placement.spot) == [at(3, 4), at(6, 4)]
  expect drag(built, :shovel, at(9, 4), [at(0, 4)]).placed == []
}

test "a press on a neighbor does nothing" {
  expect Gesture.press(small_plan(), :piece(nova), at(4, 4)) is none
}

test "ground from the tray is a new piece, but a dog from the tray moves house" {
  built = drag(drag(small_plan(), :piece(ridge), at(1, 1), []), :piece(nova), at(2, 1), [])
  piece = each(ridge, nova)
  var gesture = Gesture.from_tray(built, piece)
  gesture.move_to(at(3, 1))
  expect [1, 2, 3].map(column => gesture.draft.piece_at(at(column, 1)))
    == [some(ridge), if piece == nova { none } else { some(nova) }, some(piece)]
}

fn settled_valley() -> Plan {
  Plan(levels.own_valley.site(), levels.own_valley.first_placements())
}

test "dragging a piece moves that piece, and no other" (start: Size, path: [Spot?]) {
  layout = settled_valley()
  held = layout.placed[start % layout.placed.size]
  others = layout.placed.filter(placement => placement != held)
  var landing: Spot? = held.spot
  for target in path {
    is_blocked = target == layout.site.fixed.siren or others.any(other => other.spot == target)
    if not is_blocked { landing = target }
  }

  moved: List<Placement> = if landing is some(spot) { [Placement { ..held, spot }] } else { [] }
  expect drag(layout, none, held.spot, path).placed == others + moved
}

test "laying ground takes nothing away, and the shovel adds nothing" (first: Spot, path: [Spot?]) {
  layout = settled_valley()
  if layout.is_free(first) {
    laid = drag(layout, :piece(ridge), first, path).placed
    expect laid[..layout.placed.size] == layout.placed
    expect laid[layout.placed.size..].all(placement => placement.piece == ridge)
  }

  dug = drag(layout, :shovel, first, path).placed
  expect dug.all(placement => layout.placed.has(placement) and not path.has(placement.spot))
}

test "dragging the siren moves it over free snow, and moves nothing else" (path: [Spot?]) {
  layout = settled_valley()
  var landing = at(0, 5)
  for target in path {
    if not layout.placed.any(other => other.spot == target) { landing = target else at(0, 5) }
  }

  towed = drag(layout, each(none, some(Tool.piece(ridge))), at(0, 5), path)
  expect towed.valley().siren == landing and towed.placed == layout.placed
  expect drag(layout, :shovel, at(0, 5), path).valley().siren == at(0, 5)
}

test "a puzzle's siren can't be picked up or moved" {
  expect Gesture.press(small_plan(), :piece(nova), at(0, 4)) is none
  expect drag(small_plan(), :siren, at(1, 1), [at(2, 2)]) == small_plan()
}
