// What's kept in the browser between visits.
import json { Json }
import ./grid { Spot }
import ./level { Level }
import ./plan { Placement, Plan }

// Levels are named by their ids.
pub data Progress {
  last_level: Text = "",
  plans: Map<Text, List<Placement>> = Map(),
  // A siren that isn't here stands where its map has it.
  sirens: Map<Text, Spot> = Map(),
  won: List<Text> = [],
}

pub Progress is Json

// The level as the player left it.
pub fn Progress.plan_of(self, place: Level) -> Plan {
  place.plan(@plans.get(place.id) else place.first_placements(), siren: @sirens.get(place.id))
}

pub fn Progress.keep(edit self, id: Str, layout: Plan) {
  claim @plans.get(id) == layout.placed and @won == old @won
  claim if layout.site.can_move_siren { @sirens.get(id) == layout.site.fixed.siren }
  claim leaves_others(self, old self, id)

  @plans[id] = layout.placed
  if layout.site.can_move_siren { @sirens[id] = layout.site.fixed.siren }
}

// Every level but this one has the same pieces, siren and prize as before.
spec fn leaves_others(now: Progress, before: Progress, id: Str) -> Bool {
  every other: Text {
    other == id
      or (now.plans.get(other) == before.plans.get(other)
        and now.sirens.get(other) == before.sirens.get(other)
        and now.won.has(other) == before.won.has(other))
  }
}
