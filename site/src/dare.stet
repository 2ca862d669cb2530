// A puzzle that one player sets for another, and the code that carries it in a link.
import codec
import unicode
import ./huskies { Husky }
import ./land { Terrain, grounds }
import ./level { Level, Times }
import ./plan { Piece, Site }
import ./postcard
import ./valley { Valley }

pub const longest_title = 30
pub const untitled = "A Friend's Puzzle"

const id_prefix = "puzzle-"

// The tray is in the order of Your Own Valley's, so that it says nothing of how it was filled.
pub fn site_of(fixed: Valley, tray: [Piece]) -> Site {
  claim result.fixed == fixed and not result.can_move_siren
  claim every husky: Husky { result.newcomers.has(husky) == tray.has(:cabin(husky)) }
  claim every terrain in grounds {
    result.allowance(:ground(terrain)) == tray.count(piece => piece == :ground(terrain))
  }

  claim every supply in result.supplies { supply.1 > 0 }

  var supplies = List<(Terrain, Size)>()
  for terrain in grounds {
    count = tray.count(piece => piece == :ground(terrain))
    if count > 0 { supplies.push((terrain, count)) }
  }

  Site { fixed, newcomers: Husky.all.filter(husky => tray.has(:cabin(husky))), supplies }
}

// Characters are counted as a person sees them, so that none is cut in two, and a title of
// invisible ones is blank.
pub fn title_from(typed: Str) -> Text {
  title = unicode.trim(unicode.first_graphemes(unicode.trim(typed), longest_title))
  for character in title.chars {
    if not character.is_space() and not unicode.is_default_ignorable(character) { return title }
  }

  untitled
}

// A code has the title in hex, the howls, a letter for each piece in the tray, and the valley. That
// comes last because it has a fixed length, so a code that's cut short anywhere can't be read.
pub fn write(site: Site, times: Times, title: Str) -> Text {
  tray = site.pieces().map(piece => letter_for(piece).repeat(site.allowance(piece))).join("")
  "{codec.hex(title_from(title))}-{times}-{tray}-{postcard.write(site.fixed)}"
}

// This returns none if the code has been damaged.
pub fn read(code: Str) -> Level? {
  [hex, howls, letters, picture] = code.split('-').list() else return none
  title_bytes = try codec.from_hex(hex)
  times = try Times.of(try howls.to_int())
  var tray = List<Piece>()
  for letter in letters.chars { tray.push(try piece_for("{letter}")) }
  sent = try postcard.read(picture)
  site = site_of(sent.first_plan().valley(), tray)
  if tray.is_empty() or site.fixed.kennels.any(kennel => site.newcomers.has(kennel.husky)) {
    return none
  }

  // A puzzle has just one code, and so just one place in the row. This also refuses a dog who's in
  // the tray or the valley twice, and a title that's too long.
  title = try title_bytes.utf8()
  if write(site, times, title) != code { return none }

  how_often = if times == 1 { "once" } else { "twice" }
  Level {
    id: "{id_prefix}{code}",
    title,
    story: "A friend dares you to finish this valley, so that every dog sings {how_often}.",
    map: sent.map,
    newcomers: site.newcomers,
    supplies: site.supplies,
    times,
  }
}

// A friend's puzzle has its code in its id. This returns none for any other level's.
pub fn from_id(id: Str) -> Level? { read(try id.strip_prefix(id_prefix)) }

// These are the letters that a friend's valley has for them.
fn letter_for(piece: Piece) -> Text {
  match piece {
    :cabin(husky) => husky.label[..1]
    :ground(terrain) => terrain.name[..1]
  }
}

fn piece_for(letter: Str) -> Piece? {
  pieces = Husky.all.map(husky => Piece.cabin(husky)) + grounds.map(ground => Piece.ground(ground))
  pieces.first_where(piece => letter_for(piece) == letter)
}
