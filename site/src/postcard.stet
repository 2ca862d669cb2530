// A whole valley as a string of letters, one for each spot, that fits in a link.
import ./grid { all_spots }
import ./huskies { Husky }
import ./level { Level }
import ./levels
import ./valley { Valley }

// These are a map's marks, with letters in place of the punctuation that a chat app might cut off.
const letters: List<(Text, Text)> = [(".", "s"), ("~", "i"), ("*", "w"), ("^", "r"), ("!", "x")]

const id_prefix = "postcard-"

pub fn write(place: Valley) -> Text {
  var code = all_spots.map(spot => level.mark_at(place, spot)).join("")
  for (mark, letter) in letters { code = code.replace(mark, letter) }
  code
}

// The valley opens as one of its own, so that it doesn't replace the player's. This returns none if
// the code has been damaged.
pub fn read(code: Str) -> Level? {
  var marks = List<Text>()
  for character in code.chars { marks.push(try mark_for("{character}")) }
  if marks.size != all_spots.size or marks.count(mark => mark == "!") != 1 { return none }

  Level {
    ..levels.open_valley,
    id: "{id_prefix}{code}",
    title: "A Friend's Valley",
    story: "Somebody settled this valley and sent it to you. Sound the siren to hear it, and move whatever you like. Your own valley is safe.",
    map: marks.join(" "),
  }
}

// A friend's valley has its code in its id. This returns none for any other level's.
pub fn from_id(id: Str) -> Level? { read(try id.strip_prefix(id_prefix)) }

fn mark_for(letter: Str) -> Text? {
  if Husky.all.any(husky => husky.label.starts_with(letter)) { return letter }
  (try letters.first_where(pair => pair.1 == letter)).0
}
