// The player's pieces, sirens and prizes, in the form that save.stet stores them.
import json { Json }
import ./grid { Spot }
import ./level { Level }
import ./plan { Placement, Plan }

// Levels are named by their ids.
pub data Progress {
  last_level: Text = "",
  plans: Map<Text, List<Placement>> = Map(),
  // A siren that isn't here stands where its map has it.
  sirens: Map<Text, Spot> = Map(),
  won: List<Text> = [],
}

pub Progress is Json

// The level as the player left it.
pub fn Progress.plan_of(self, level: Level) -> Plan {
  level.plan(@plans.get(level.id) else level.first_placements(), siren: @sirens.get(level.id))
}

// Gives a level an empty plan, unless it has one.
pub fn Progress.welcome(edit self, id: Str) {
  claim @plans.has(id) and @won == old @won
  claim if old @plans.has(id) { identical(self, old self) }
  claim leaves_others(self, old self, id)

  if not @plans.has(id) { @plans[id] = [] }
}

pub fn Progress.award(edit self, id: Str) {
  claim @won.has(id) and identical(@plans, old @plans)
  claim leaves_others(self, old self, id)

  if not @won.has(id) { @won.push(id) }
}

pub fn Progress.forget(edit self, id: Str) {
  claim not @plans.has(id) and not @won.has(id)
  claim leaves_others(self, old self, id)

  @plans.retain((other, _) => other != id)
  @won.retain(other => other != id)
}

pub fn Progress.keep(edit self, id: Str, layout: Plan) {
  claim @plans.get(id) == layout.placed and @won == old @won
  claim if layout.site.can_move_siren { @sirens.get(id) == layout.site.fixed.siren }
  claim leaves_others(self, old self, id)

  @plans[id] = layout.placed
  if layout.site.can_move_siren { @sirens[id] = layout.site.fixed.siren }
}

// Every level but this one has the same pieces, siren and prize as before.
spec fn leaves_others(now: Progress, before: Progress, id: Str) -> Bool {
  every other: Text {
    other == id
      or (now.plans.get(other) == before.plans.get(other)
        and now.sirens.get(other) == before.sirens.get(other)
        and now.won.has(other) == before.won.has(other))
  }
}
