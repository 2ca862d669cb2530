// A receipt for each friend's puzzle that has been opened. Two tabs that write one key at the same
// moment lose one of the writes, so each receipt has a key of its own. It holds a rank in the row.

pub const prefix = "opened/"

// The puzzles' ids, in the order that they were opened. Those that opened together may tie, and are
// then in the order of their keys.
pub fn ids() -> List<Text> { ranks().sorted_by(((_, rank)) => rank).map(((id, _)) => id) }

// If there's no room for a receipt, the puzzle's plan still keeps it in the row.
pub fn add(id: Str) {
  last = ranks().map(((_, rank)) => rank).max() else 0
  _ = Storage.set(:local, "{prefix}{id}", "{last + 1}")
}

pub fn remove(id: Str) { _ = Storage.set(:local, "{prefix}{id}", none) }

fn ranks() -> List<(Text, Int)> {
  var found = List<(Text, Int)>()
  for key in Storage.keys(:local) {
    id = key.strip_prefix(prefix) else continue

    // A receipt whose rank can't be read still counts.
    found.push((id, Storage.get(:local, key)?.to_int() else 0))
  }

  found
}
