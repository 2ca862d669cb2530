import ./friends_valley
import ./grid { at }
import ./levels
import ./plan { Placement }

const snowfield = "x{"s".repeat(164)}"

// Any valley that a player could build, with some of its pieces in the tray.
fn site_from(placements: [Placement], siren: grid.Spot, kept: u8) -> Site {
  whole = levels.own_valley.plan(placements, siren: siren)
  split = Int(kept) % max(whole.placed.size, 1)
  fixed = plan.build(whole.site.fixed, whole.placed[..split])
  site_of(fixed, whole.placed[split..].map(placement => placement.piece))
}

test "any puzzle reads back as it was written" (
  placements: [Placement],
  siren: grid.Spot,
  kept: u8,
  times: Times,
  title: Text,
) {
  site = site_from(placements, siren, kept)
  if site.pieces().is_empty() { return }
  opened = read(write(site, times, title)) else panic("it should be readable")
  expect (opened.site(), opened.times, opened.title) == (site, times, title_from(title))
  expect opened.kind == :friends_puzzle and not opened.kind.is_open
  expect opened.hint == "" and from_id(opened.id) == opened
}

// Links that have been sent have to go on meaning the same puzzle.
test "a code has the title, the howls, the tray and the valley" {
  opened = read("5a6fc3ab-2-BMGiwwr-xiP{"s".repeat(162)}") else panic("it should be readable")
  expect (opened.title, opened.times) == ("Zoë", 2) and opened.story.ends_with("sings twice.")
  expect opened.newcomers == [:bruno, :maple, :ghost]
  expect opened.supplies == [(:ice, 1), (:woods, 2), (:ridge, 1)]
  fixed = opened.site().fixed
  expect (fixed.siren, fixed.land.at(at(1, 0))) == (at(0, 0), :ice)
  expect fixed.kennels.map(kennel => (kennel.husky, kennel.spot)) == [(:pip, at(2, 0))]
  expect opened.first_placements() == []
}

test "a code that's cut short anywhere is refused" {
  code = write(levels.puzzles[6].site(), 1, each("", "Zoë - 1-i-"))
  expect read(code) is not none
  for size in 0..code.size { expect read(code[..size]) is none }
}

test "a code is refused unless it's just as the page would write it" {
  expect read("41-1-Pi-{snowfield}") is not none
  for terms in [
    "41-1-", "41-0-P", "41-3-P", "41-01-P", "41-1-PP", "41-1-iP", "41-1-s", "41-1-x", "41-1-é",
    "-1-P", "2041-1-P", "4-1-P", "4A-1-P", "ff-1-P", "{"41".repeat(31)}-1-P", "41-1-P-P",
  ] {
    expect read("{terms}-{snowfield}") is none
  }

  // No dog may have two cabins.
  expect read("41-1-P-xN{"s".repeat(163)}") is not none
  for dogs in ["NP", "NN"] { expect read("41-1-P-x{dogs}{"s".repeat(162)}") is none }
}

test "the tray's order doesn't depend on the order of its pieces" (tray: [Piece]) {
  site = site_of(levels.own_valley.site().fixed, tray)
  expect site.pieces() == levels.own_valley.site().pieces().filter(piece => tray.has(piece))
}

test "a title loses its outer spaces, and a blank one is replaced" {
  expect title_from("  <b>Pip & Zoë</b> 100% 🐺 ") == "<b>Pip & Zoë</b> 100% 🐺"
  expect title_from(each("", " \t\u{a0}\u{3000}", "\u{200b} \u{200b}")) == "A Friend's Puzzle"
}

test "a title is cut to 30 characters, however many bytes they take" {
  character = each("a", "🐺", "e\u{308}", "🇳🇴")
  expect title_from("   {character.repeat(30)} ") == character.repeat(30)
  expect title_from(character.repeat(31)) == character.repeat(30)
  expect title_from("{character.repeat(29)} b") == character.repeat(29)
}

// Reading a link relies on this. These characters join up with their neighbors, or are trimmed.
test "a title that has been tidied stays as it is" (picks: [u8], padding: u8) {
  awkward = [" ", "\u{308}", "\u{200d}", "🐺", "🇳", "\r", "\n", "\u{feff}", "\u{600}", "a"]
  (start, end) = (picks[..picks.size / 2], picks[picks.size / 2..])
  parts = [start, end].map(part => part.map(pick => awkward[Int(pick) % awkward.size]).join(""))
  title = title_from(parts.join("a".repeat(20 + Int(padding) % 12)))
  expect title_from(title) == title
}

test "no other level is taken for a friend's puzzle, and no puzzle for a friend's valley" {
  for other in levels.puzzles + [levels.own_valley] { expect from_id(other.id) is none }
  expect from_id(friends_valley.read(snowfield)?.id else panic("it should be readable")) is none
  opened = read("41-1-P-{snowfield}") else panic("it should be readable")
  expect friends_valley.from_id(opened.id) is none and levels.after(opened.id) is none
}
