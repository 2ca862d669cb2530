import random
import ./grid { at }
import ./levels

// These marks, with the buttons pressed until there's this much ice, woods and ridge.
pub fn with_counts(layout: Plan, marks: [Placement], wanted: [Int]) -> Handover {
  var chosen = Handover(marks)
  for i, terrain in grounds {
    while chosen.count(layout, terrain) > wanted[i] { chosen.nudge(layout, terrain, :less) }
    while chosen.count(layout, terrain) < wanted[i] { chosen.nudge(layout, terrain, :more) }
  }

  chosen
}

fn counts(chosen: Handover, layout: Plan) -> List<Size> {
  grounds.map(terrain => chosen.count(layout, terrain))
}

test "a count follows the marks and its buttons, and stays between its limits" {
  layout = levels.own_valley.first_plan()
  var chosen = Handover()
  expect counts(chosen, layout) == [0, 0, 0] and chosen.tray(layout) == []
  for spot in [at(4, 1), at(2, 0), at(0, 0)] { chosen.toggle(layout, spot) }
  for _ in 0..2 { chosen.nudge(layout, :ridge, :less) }
  chosen.nudge(layout, :woods, :more)
  expect chosen.tray(layout) == [:cabin(:maple), :ground(:woods), :ground(:woods)]
  expect chosen.marked(layout).size == 3
  chosen.toggle(layout, at(0, 0))
  for _ in 0..30 { chosen.nudge(layout, :woods, :more) }
  expect counts(chosen, layout) == [0, 20, 0]
  for spot in [at(3, 0), at(0, 0)] { chosen.toggle(layout, spot) }
  expect counts(chosen, layout) == [0, 21, 1]
}

test "a marked piece that's taken away counts as unmarked, until it's put back" {
  whole = levels.own_valley.first_plan()
  var changed = copy whole, chosen = Handover()
  for spot in [at(2, 0), at(3, 0)] {
    chosen.toggle(whole, spot)
    changed.clear(spot)
  }

  chosen.nudge(whole, :woods, :less)
  expect chosen.count(changed, :woods) == 0 and chosen.count(whole, :woods) == 1

  // Nothing is owed for the second one.
  chosen.nudge(changed, :woods, :more)
  expect chosen.count(changed, :woods) == 1
}

test "the counts match three plain counters" (seed: u8) {
  layout = levels.own_valley.first_plan()
  spots = [at(7, 3), at(2, 0), at(0, 0), at(8, 3), at(3, 0), at(1, 0)]
  var rng = random.new(seed), chosen = Handover()
  var plain: List<Size> = [0, 0, 0], is_marked = [false; 6]
  for _ in 0..300 {
    pick = rng.below(spots.size)
    kind = pick % 3
    expect layout.piece_at(spots[pick]) == :ground(grounds[kind])
    match rng.below(5) {
      0 | 1 => {
        chosen.nudge(layout, grounds[kind], :more)
        if plain[kind] < 20 { plain[kind] += 1 }
      }
      2 => {
        chosen.nudge(layout, grounds[kind], :less)
        if plain[kind] > 0 { plain[kind] -= 1 }
      }
      else => {
        chosen.toggle(layout, spots[pick])
        is_marked[pick] = not is_marked[pick]
        if is_marked[pick] { plain[kind] += 1 } else if plain[kind] > 0 { plain[kind] -= 1 }
      }
    }

    expect counts(chosen, layout) == plain
    expect chosen.marked(layout).size == is_marked.count(it => it)
  }
}
