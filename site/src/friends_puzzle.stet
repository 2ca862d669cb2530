// A puzzle that one player sets for another, and the code that carries it in a link.
import codec
import unicode
import ./huskies { Husky }
import ./land { Terrain, grounds }
import ./letters
import ./level { Level, Times }
import ./plan { Piece, Site }
import ./valley { Valley }

pub const longest_title = 30
pub const untitled = "A Friend's Puzzle"

const id_prefix = "puzzle-"

// The tray is in the order of Your Own Valley's, so that it says nothing of how it was filled.
pub fn site_of(fixed: Valley, tray: [Piece]) -> Site {
  claim result.fixed == fixed and not result.can_move_siren
  claim every husky: Husky { result.newcomers.has(husky) == tray.has(:cabin(husky)) }
  claim every terrain in grounds {
    result.allowance(:ground(terrain)) == tray.count(piece => piece == :ground(terrain))
  }

  claim every supply in result.supplies { supply.1 > 0 }

  var supplies = List<(Terrain, Size)>()
  for terrain in grounds {
    count = tray.count(piece => piece == :ground(terrain))
    if count > 0 { supplies.push((terrain, count)) }
  }

  Site { fixed, newcomers: Husky.all.filter(husky => tray.has(:cabin(husky))), supplies }
}

// Characters are counted as a person sees them, so that none is cut in two, and a title of
// invisible ones is blank.
pub fn title_from(typed: Str) -> Text {
  title = unicode.trim(unicode.first_graphemes(unicode.trim(typed), longest_title))
  for character in title.chars {
    if not character.is_space() and not unicode.is_default_ignorable(character) { return title }
  }

  untitled
}

// A code has the title in hex, the howls, a letter for each piece in the tray, and the valley. That
// comes last because it has a fixed length, so a code that's cut short anywhere can't be read.
pub fn write(site: Site, times: Times, title: Str) -> Text {
  pieces = site.pieces().flat_map(piece => List.filled(site.allowance(piece), piece))
  tray = letters.write_tray(pieces)
  "{codec.hex(title_from(title))}-{times}-{tray}-{letters.write_valley(site.fixed)}"
}

// This returns none if the code has been damaged.
pub fn read(code: Str) -> Level? {
  [hex, howls, tray_code, valley_code] = code.split('-').list() else return none
  title_bytes = try codec.from_hex(hex)
  times = try Times.of(try howls.to_int())
  tray = try letters.read_tray(tray_code)
  map = try letters.read_valley(valley_code)
  site = site_of(map.built(), tray)
  dogs = site.fixed.kennels.map(kennel => kennel.husky) + site.newcomers
  if tray.is_empty() or Set.of(dogs).size < dogs.size { return none }

  // A puzzle has just one code, and so just one button in the row. This also refuses a dog who's in
  // the tray twice, and a title that's too long.
  title = try title_bytes.utf8()
  if write(site, times, title) != code { return none }

  how_often = if times == 1 { "once" } else { "twice" }
  Level {
    id: "{id_prefix}{code}",
    kind: :friends_puzzle,
    title,
    story: "A friend dares you to finish this valley, so that every dog sings {how_often}.",
    map,
    newcomers: site.newcomers,
    supplies: site.supplies,
    times,
  }
}

// A friend's puzzle has its code in its id. This returns none for any other level's.
pub fn from_id(id: Str) -> Level? { read(try id.strip_prefix(id_prefix)) }
