// How pieces and valleys are spelled, in links and in the maps of levels.stet.
import ./grid { Spot, all_spots }
import ./huskies { Husky }
import ./land { Land, grounds }
import ./plan { Piece, Placement }
import ./valley { Valley }

// Links that have been sent, and the ids in saves, are made of these letters. None may change.
const siren_letter: u8 = 'x'

table letter_for(piece: Piece) -> u8 {
  :ground(:snow)   => 's'
  :ground(:ice)    => 'i'
  :ground(:woods)  => 'w'
  :ground(:ridge)  => 'r'
  :cabin(:bruno)   => 'B'
  :cabin(:tundra)  => 'T'
  :cabin(:kodiak)  => 'K'
  :cabin(:maple)   => 'M'
  :cabin(:juniper) => 'J'
  :cabin(:otto)    => 'O'
  :cabin(:sitka)   => 'S'
  :cabin(:freya)   => 'F'
  :cabin(:aspen)   => 'A'
  :cabin(:nova)    => 'N'
  :cabin(:yuki)    => 'Y'
  :cabin(:pip)     => 'P'
  :cabin(:cricket) => 'C'
  :cabin(:willow)  => 'W'
  :cabin(:hazel)   => 'H'
  :cabin(:ghost)   => 'G'
}

// A map is drawn with punctuation, which is easier on the eye. A chat app might cut that off a
// link.
table letter_drawn_as(symbol: u8) -> u8 {
  '!'  => siren_letter
  '.'  => letter_for(:ground(:snow))
  '~'  => letter_for(:ground(:ice))
  '*'  => letter_for(:ground(:woods))
  '^'  => letter_for(:ground(:ridge))
  else => symbol
}

// Snow isn't among these, since it can't be laid.
const pieces: List<Piece> =
  Husky.all.map(husky => Piece.cabin(husky)) + grounds.map(terrain => Piece.ground(terrain))

fn piece_for(letter: u8) -> Piece? { pieces.first_where(piece => letter_for(piece) == letter) }

pub fn write_tray(tray: [Piece]) -> Text { tray.map(letter_for).utf8_lossy() }

// This returns none if any letter isn't a piece's.
pub fn read_tray(code: Str) -> List<Piece>? {
  var tray = List<Piece>()
  for letter in code.bytes { tray.push(try piece_for(letter)) }
  tray
}

// A valley's code has a letter for each spot, in reading order.
pub fn write_valley(valley: Valley) -> Text {
  all_spots.map(spot => letter_at(valley, spot)).utf8_lossy()
}

fn letter_at(valley: Valley, spot: Spot) -> u8 {
  if spot == valley.siren { return siren_letter }
  kennel = valley.kennels.first_where(kennel => kennel.spot == spot)
    else return letter_for(:ground(valley.land.at(spot)))
  letter_for(:cabin(kennel.husky))
}

// The siren and the pieces that a level starts with. They're kept as letters because those are
// quick to compare, and the row may have hundreds of levels.
pub type ValleyMap { code: Text }

// This returns none unless there's a known letter for each spot, and just one siren.
pub fn read_valley(code: Str) -> ValleyMap? {
  snow_letter = letter_for(:ground(:snow))
  others = code.bytes.filter(letter => letter != snow_letter and piece_for(letter) is none)
  if code.size != all_spots.size or others != [siren_letter] { return none }
  ValleyMap { code }
}

// A drawing has a symbol for each spot, and any spaces between them.
pub fn read_drawing(drawing: Str) -> ValleyMap {
  symbols = drawing.bytes.filter(symbol => not symbol.is_space())
  read_valley(symbols.map(letter_drawn_as).utf8_lossy())
    else panic("a map needs a known symbol for each spot, and one siren")
}

pub fn ValleyMap.placements(self) -> List<Placement> {
  all_spots.filter_map(spot => Placement { piece: try piece_for(@code[spot.index()]), spot })
}

// The valley with nothing but snow and the siren.
pub fn ValleyMap.bare(self) -> Valley {
  siren = all_spots[@code.bytes.find(siren_letter) else panic("every map has a siren")]
  Valley { land: Land(), siren, kennels: [] }
}

pub fn ValleyMap.built(self) -> Valley { plan.build(@bare(), @placements()) }
