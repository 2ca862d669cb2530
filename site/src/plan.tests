import ./chorus { snowfield }
import ./grid { at }

// Otto lives at (4, 4) beside some woods. Nova needs a home, and there are two ridges to raise.
pub fn small_plan() -> Plan {
  var fixed = snowfield([(:otto, at(4, 4))])
  fixed.land.set(at(5, 4), :woods)
  Plan(Site { fixed, newcomers: [:nova], supplies: [(:ridge, 2)] }, [])
}

test "nothing is built on the siren, a neighbor, the woods or another piece" {
  var plan = small_plan()
  expect plan.place(:ground(:ridge), at(1, 1))
  for taken in [at(0, 4), at(4, 4), at(5, 4), at(1, 1)] {
    expect not plan.place(:cabin(:nova), taken)
  }

  expect plan.homeless() == [:nova]
}

test "a piece that's cleared goes back into stock" {
  var plan = small_plan()
  expect plan.place(:cabin(:nova), at(1, 1)) and not plan.place(:cabin(:nova), at(2, 1))
  expect plan.homeless() == []
  plan.clear(at(1, 1))
  expect plan.place(:cabin(:nova), at(2, 1))
}

test "a saved plan loses just the pieces that break a rule, and the rest are built" {
  saved = [
    Placement { piece: :cabin(:bruno), spot: at(0, 0) },
    Placement { piece: :cabin(:nova), spot: at(1, 0) },
    Placement { piece: :ground(:ice), spot: at(2, 0) },
    Placement { piece: :ground(:ridge), spot: at(3, 0) },
    Placement { piece: :ground(:ridge), spot: at(4, 0) },
    Placement { piece: :ground(:ridge), spot: at(5, 0) },
  ]
  built = Plan(small_plan().site, saved).valley()
  expect built.kennels.map(kennel => (kennel.husky, kennel.spot))
    == [(:nova, at(1, 0)), (:otto, at(4, 4))]
  expect List.filled_by(4, i => built.land.at(at(i + 2, 0))) == [:snow, :ridge, :ridge, :snow]
}

test "a plan that's saved comes back whole, and in order" (placements: [Placement]) {
  saved = Plan(Site { ..small_plan().site, supplies: [(:ridge, 2), (:ice, 5)] }, placements)
  expect Plan(saved.site, saved.placed).placed == saved.placed
}
