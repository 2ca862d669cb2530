// What's kept in the browser between visits.
import json { Json }
import ./plan { Placement }

// Levels are named by their ids.
pub data Progress {
  last_level: Text = "",
  plans: Map<Text, List<Placement>> = Map(),
  won: List<Text> = [],
}

pub Progress is Json
