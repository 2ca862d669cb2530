// A valley that one player has sent to another. Its code in a link is just the valley's letters.
import ./letters
import ./level { Level }
import ./levels

// Saves have this in their ids, so it has to stay.
const id_prefix = "postcard-"

// The valley opens as one of its own, so that it doesn't replace the player's. This returns none if
// the code has been damaged.
pub fn read(code: Str) -> Level? {
  Level {
    ..levels.own_valley,
    id: "{id_prefix}{code}",
    kind: :friends_valley,
    title: "A Friend's Valley",
    story: "Somebody settled this valley and sent it to you. Sound the siren to hear it, and move whatever you like. Your own valley is safe.",
    map: try letters.read_valley(code),
  }
}

// A friend's valley has its code in its id. This returns none for any other level's.
pub fn from_id(id: Str) -> Level? { read(try id.strip_prefix(id_prefix)) }
