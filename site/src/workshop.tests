// Making puzzles on the page, and solving them from their links.
import test_tabs { BrowserTab, becomes_true, css, open_tab, wait }
import ./device { middle, mouse }
import ./helpers {
  address_in, click_times, damaged_link, home_of, open_own_valley, open_row, play_through,
  puzzles_in_row, row_link, shared, siren_of, supplies_of, tally, tap_above_siren, tray_of, verdict,
}
import ./speaker { DeafSpeaker, Speaker }

with test_tabs, Speaker = DeafSpeaker {}

const link_field = "A link to your puzzle"
const looking = "Looking for a way to win with this tray…"
const no_way = "No way to win with this tray was found. Try giving more ground."
const won = "The valley howls back! Every dog joined in."

fn mark(tab: BrowserTab, spots: [(Int, Int)]) {
  for (column, row) in spots { mouse(tab).click(middle(column, row)) }
}

fn link_of(tab: BrowserTab) -> Text { address_in(tab.value(link_field)) }

fn make(tab: BrowserTab, spots: [(Int, Int)]) -> Text {
  tab.click("Make a puzzle")
  mark(tab, spots)
  link_of(tab)
}

// What the page says in place of a link.
fn refusal(tab: BrowserTab) -> List<Text> {
  expect not tab.is_visible(link_field) and not tab.is_visible("Copy")
  tab.texts(css(".offer p"))
}

fn counts(tab: BrowserTab, words: Str) -> Bool {
  becomes_true(30s, () => tab.texts(css(".odds")) == [words])
}

const lake = "xiiiiiiiiP"
const six_ice: List<(Int, Int)> = [(1, 4), (2, 4), (3, 4), (4, 4), (5, 4), (6, 4)]

test "a puzzle of Maple has one link, wherever she lived, and leaves the valley as it was" {
  set_time_limit(120s)
  tab = open_own_valley()
  before = (shared(tab), tab.stored(:local, "progress"))
  tab.click("Make a puzzle")
  expect refusal(tab) == ["Mark at least one piece."]
  mark(tab, [(0, 5), (5, 1)])
  expect refusal(tab) == ["Mark at least one piece."]
  mark(tab, [(4, 1)])
  expect counts(tab, "13 of 88 spots win.")
  link = link_of(tab)
  tab.click("Copy")
  expect tab.copied() == tab.value(link_field) and tab.value(link_field).starts_with("http")
  tab.press("escape")
  expect tab.count(css(".home")) == 16 and tab.is_disabled("Undo")
  expect (shared(tab), tab.stored(:local, "progress")) == before
  mouse(tab).drag(middle(4, 1), middle(4, 8))
  expect make(tab, [(4, 8)]) == link
}

test "that puzzle has the rules of the eight, and any answer wins it" {
  set_time_limit(120s)
  tab = open_tab(make(open_own_valley(), [(4, 1)]), browser: "friend")
  expect tab.texts(css("h2")) == ["A Friend's Puzzle"] and tray_of(tab) == ["Maple"]
  mouse(tab).move(middle(4, 1))
  expect tab.texts(css(".stage .sr-only")) == ["Snow, row 2, column 5"]
  before = shared(tab)
  for _ in 0..2 {
    for (column, row) in [(1, 3), (2, 0), (0, 5)] {
      mouse(tab).drag(middle(column, row), middle(2, 5))
    }

    tab.click("Shovel")
  }

  expect shared(tab) == before and tab.is_disabled("Undo")
  play_through(tab)
  expect tally(tab) == "3 of 16 joined in"
  mouse(tab).click(middle(3, 1))
  play_through(tab)
  expect tally(tab) == "4 of 16 joined in"
  mouse(tab).drag(middle(3, 1), middle(5, 9))
  play_through(tab)
  expect verdict(tab) == won and not tab.is_visible("Next valley")
  tab.click("Clear all")
  expect home_of(tab, "Maple") is none and tab.count(css("dialog")) == 0
}

test "a puzzle can ask every dog to sing twice" {
  set_time_limit(120s)
  tab = open_own_valley()
  once = make(tab, [(11, 8)])
  expect tab.is_checked("Once") and counts(tab, "88 of 88 spots win.")
  tab.click("Twice")
  expect counts(tab, "42 of 88 spots win.") and link_of(tab) != once
  tab.visit(link_of(tab))
  expect tab.has_text(css(".story"), "every dog sings twice.")
  mouse(tab).click(middle(2, 5))
  play_through(tab)
  expect tally(tab) == "9 of 16 sang twice"
  expect verdict(tab).ends_with(" and 5 others sang only once.")
  mouse(tab).drag(middle(2, 5), middle(10, 7))
  play_through(tab)
  expect verdict(tab) == "The valley howls back! Every dog sang twice."
}

test "there's no link until the valley wins and the puzzle doesn't" {
  set_time_limit(120s)
  tab = open_row(lake)
  tab.click("Make a puzzle")
  mark(tab, six_ice[..5])
  expect refusal(tab) == ["This puzzle would win with nothing built."]
  tab.click("Twice")
  expect refusal(tab) == ["This valley has to win first.", "Pip sang only once."]
  tab.click("Once")
  mark(tab, [(6, 4)])
  expect tab.is_visible(link_field) and tab.count(css(".odds")) == 0
  tab.visit(link_of(tab))
  expect tray_of(tab) == ["Ice", "×6"]
  mouse(tab).click(middle(3, 4))
  play_through(tab)
  expect verdict(tab) == won and tab.is_visible("Pip's howl on beat 9")
}

test "ground is counted too, and the count follows a change that another tab makes" {
  // The siren can't reach Pip over six spots of snow, so the ice has to be on one of those.
  tab = open_row("xisssssP")
  tab.click("Make a puzzle")
  for key in ["right", "right", "enter"] { tab.press(key) }
  expect counts(tab, "6 of 163 spots win.")
  other = open_row("xisssssP")
  other.press_in("Woods", "enter")
  tap_above_siren(other, 2, "enter")
  expect counts(tab, "6 of 162 spots win.")
}

test "the page answers while it counts, and never shows a count that's out of date" {
  tab = open_row("xisssssP")
  tab.click("Make a puzzle")
  for key in ["right", "right", "enter"] { tab.press(key) }
  wait(20ms)
  tab.type("Title", "Thin ice")
  expect tab.texts(css(".odds")) == ["Counting the spots that win…"] and tab.is_visible("Copy")
  other = open_row("xisssssP")
  other.press_in("Woods", "enter")
  tap_above_siren(other, 2, "enter")
  always(() => not tab.is_visible("6 of 163 spots win."), () => wait(1s))
  expect tab.is_visible("6 of 162 spots win.")

  // The title makes no difference to it.
  tab.type("Title", "Thinner ice")
  expect tab.is_visible("6 of 162 spots win.")
}

test "a valley with a silent dog, or with none, has to win first" {
  (row, reason) = each(("xrP", "Pip stayed silent."), ("xr", "Nobody lives here yet."))
  tab = open_row(row)
  tab.click("Make a puzzle")
  expect refusal(tab) == ["Mark at least one piece."]
  for key in ["right", "right", "enter"] { tab.press(key) }
  expect refusal(tab) == ["This valley has to win first.", reason]
}

test "the title is kept as it was typed, and the tray is in order however it was marked" {
  set_time_limit(120s)
  tray: List<Text> = ["Bruno", "Maple", "Ghost", "Ice", "×1", "Woods", "×2", "Ridge", "×1"]
  tab = open_own_valley()
  _ = make(tab, [(0, 0), (7, 5), (2, 0), (12, 2), (7, 3), (4, 1), (3, 0), (6, 9), (12, 2)])
  tab.type("Title", "  <b>Pip & Zoë</b> 100% 🐺 ")
  expect tray_of(tab) == tray
  link = link_of(tab)
  friend = open_tab(link, browser: "friend")
  expect friend.texts(css("h2")) == ["<b>Pip & Zoë</b> 100% 🐺"] and tray_of(friend) == tray
  expect puzzles_in_row(friend) == ["<b>Pip & Zoë</b> 100% 🐺"]
    and home_of(friend, "Nova") == (12, 2)

  code_size = link.size - "/?puzzle=".size
  for lost in [1, code_size / 2] {
    tab.visit(link[..link.size - lost])
    expect tab.is_visible(damaged_link)
    expect tab.count(css("nav button")) == 9
  }
}

test "a title's letters aren't shortcuts, a long one is cut, and the next puzzle starts afresh" {
  tab = open_row("xP")
  tab.click("Make a puzzle")
  for key in ["right", "right", "enter"] { tab.press(key) }
  blank = link_of(tab)
  for key in ["s", "m", "?"] { tab.press_in("Title", key) }
  expect tab.count(css(".score, dialog")) == 0 and tab.attribute("Mute", "aria-pressed") == "false"
  tab.type("Title", " {"🐺".repeat(30)} ")
  thirty = link_of(tab)
  expect thirty != blank and tab.count(css(".cut")) == 0
  tab.type("Title", "🐺".repeat(31))
  expect link_of(tab) == thirty and tab.has_text(css(".cut"), "“{"🐺".repeat(30)}”")
  tab.click("Twice")
  tab.press_in("Title", "escape")
  tab.click("Make a puzzle")
  for key in ["right", "right", "enter"] { tab.press(key) }
  expect link_of(tab) == blank
}

test "a puzzle has the siren where its maker moved it" {
  tab = open_own_valley()
  mouse(tab).drag(middle(0, 5), middle(14, 3))
  tab.reload()
  tab.visit(make(tab, [(4, 1)]))
  expect tab.texts(css("h2")) == ["A Friend's Puzzle"] and siren_of(tab) == (14, 3)
}

test "opening, solving and forgetting puzzles leaves every other valley and prize alone" {
  set_time_limit(120s)
  tab = open_tab("/")
  mouse(tab).click(middle(7, 2))
  play_through(tab)
  maker_tab = open_tab("/", browser: "maker")
  maker_tab.click("Your Own Valley")
  maples = make(maker_tab, [(4, 1)])
  maker_tab.visit(row_link(lake))
  pips = make(maker_tab, six_ice)

  tab.click("Your Own Valley")
  tab.click("Shovel")
  mouse(tab).click(middle(7, 5))
  tab.visit(maples)
  mouse(tab).click(middle(5, 9))
  play_through(tab)
  tab.visit(pips)
  tab.visit("/")
  both: List<Text> = ["A Friend's Puzzle, won", "A Friend's Puzzle 2"]
  expect puzzles_in_row(tab) == both
  tab.visit(maples)
  expect home_of(tab, "Maple") == (5, 9) and puzzles_in_row(tab) == both
  tab.click("Forget this puzzle")
  tab.press("escape")
  expect home_of(tab, "Maple") == (5, 9) and puzzles_in_row(tab) == both
  tab.click("Forget this puzzle")
  tab.click("Forget it")
  expect tab.texts(css("h2")) == ["Your Own Valley"] and tab.is_visible("First Light, won")
  expect home_of(tab, "Ghost") is none and tab.count(css(".home")) == 15
  tab.reload()
  expect puzzles_in_row(tab) == ["A Friend's Puzzle"]
  tab.click("A Friend's Puzzle")
  expect tray_of(tab) == ["Ice", "×6"]
  tab.visit(maples)
  expect home_of(tab, "Maple") is none and tab.count(css(".friends-puzzles .won")) == 0
}

test "the fullest tray there can be fits a phone, as it's marked and as it's solved" {
  set_time_limit(120s)
  ground = "{"i".repeat(146)}wr"
  tab = open_tab("/?puzzle=41-1-BTKMJOSFANYPCWHG{ground}-x{"s".repeat(164)}")
  tab.resize(360, 740)
  expect tray_of(tab)[15..] == ["Ghost", "Ice", "×146", "Woods", "×1", "Ridge", "×1"]
  expect not tab.overflows_horizontally(css("html"))
  tray = tray_of(tab)
  tab.visit("/?valley=xBTKMJOSFANYPCWHG{ground}")
  tab.press_in("Make a puzzle", "enter")
  tab.press("right")
  for row in 0..11 {
    for _ in 0..14 {
      for key in ["enter", if row % 2 == 0 { "right" } else { "left" }] { tab.press(key) }
    }

    for key in ["enter", "down"] { tab.press(key) }
  }

  tab.type("Title", "W".repeat(40))
  expect tray_of(tab) == tray and tab.count(css(".mark")) == 164
  expect not tab.overflows_horizontally(css("html"))
}

fn is_bare(tab: BrowserTab, spot: (Int, Int)) -> Bool {
  mouse(tab).move(middle(spot.0, spot.1))
  tab.texts(css(".stage .sr-only")) == ["Snow, row {spot.1 + 1}, column {spot.0 + 1}"]
}

test "a decoy goes in the friend's tray, and taking it out again gives the first link" {
  set_time_limit(120s)
  tab = open_own_valley()
  tab.click("Make a puzzle")
  expect tab.texts(css(".supply span")) == ["Ice", "×0", "Woods", "×0", "Ridge", "×0"]
  for ground in ["ice", "woods", "ridge"] {
    expect tab.is_disabled("Less {ground}") and tab.is_enabled("More {ground}")
  }

  mark(tab, [(4, 1)])
  expect counts(tab, "13 of 88 spots win.")
  alone = link_of(tab)
  click_times(tab, "More woods", 2)
  decoyed = link_of(tab)
  expect decoyed != alone and supplies_of(tab) == "×0 ×2 ×0" and tab.count(css(".odds")) == 0
  click_times(tab, "Less woods", 2)
  expect counts(tab, "13 of 88 spots win.") and link_of(tab) == alone

  tab.visit(decoyed)
  expect tab.texts(css(".piece span")) == ["Maple", "Woods", "×2"]
  mouse(tab).click(middle(5, 9))
  play_through(tab)
  expect verdict(tab) == won and tray_of(tab) == ["Maple", "Woods", "×2"]
}

test "one ice for six marks is the same puzzle as one mark in a lake that's been shoveled" {
  set_time_limit(120s)
  tab = open_row(lake)
  _ = make(tab, six_ice)
  expect supplies_of(tab) == "×6 ×0 ×0"
  click_times(tab, "Less ice", 5)
  expect tab.count(css(".mark")) == 6 and counts(tab, "6 of 161 spots win.")
  link = link_of(tab)
  tab.click("Cancel")
  tab.click("Shovel")
  for column in [1, 2, 4, 5, 6] { mouse(tab).click(middle(column, 4)) }
  expect make(tab, [(3, 4)]) == link

  tab.visit(link)
  expect tab.texts(css(".piece span")) == ["Ice", "×1"] and not is_bare(tab, (7, 4))
  for spot in six_ice { expect is_bare(tab, spot) }
  mouse(tab).click(middle(3, 4))
  play_through(tab)
  expect verdict(tab) == won and tab.is_visible("Pip's howl on beat 9")
}

test "ground that's marked and not given leaves a bare spot, and its count never goes below 0" {
  set_time_limit(120s)
  tab = open_own_valley()
  _ = make(tab, [(4, 1), (0, 0)])
  tab.click("Less ridge")
  expect counts(tab, "13 of 89 spots win.")
  friend = open_tab(link_of(tab), browser: "friend")
  expect friend.texts(css(".piece span")) == ["Maple"] and is_bare(friend, (0, 0))
  mark(tab, [(0, 0)])
  expect supplies_of(tab) == "×0 ×0 ×0" and counts(tab, "13 of 88 spots win.")
  mark(tab, [(0, 0)])
  expect supplies_of(tab) == "×0 ×0 ×1" and tab.count(css(".odds")) == 0
}

test "a count outlasts its marks, and only marking takes it past 20" {
  set_time_limit(120s)
  tab = open_own_valley()
  tab.click("Make a puzzle")
  mark(tab, [(2, 0)])
  click_times(tab, "More woods", 2)
  mark(tab, [(3, 0)])
  expect supplies_of(tab) == "×0 ×4 ×0"
  mark(tab, [(2, 0), (3, 0)])
  expect supplies_of(tab) == "×0 ×2 ×0" and refusal(tab) == ["Mark at least one piece."]
  click_times(tab, "More woods", 18)
  expect supplies_of(tab) == "×0 ×20 ×0" and tab.is_disabled("More woods")
  mark(tab, [(2, 0)])
  expect supplies_of(tab) == "×0 ×21 ×0" and tab.is_disabled("More woods")
  mark(tab, [(4, 1)])
  tab.visit(link_of(tab))
  expect tray_of(tab) == ["Maple", "Woods", "×21"]
}

test "more ground doesn't help a puzzle that wins with nothing built, and Escape drops the counts" {
  set_time_limit(120s)
  tab = open_row(lake)
  before = shared(tab)
  tab.click("Make a puzzle")
  mark(tab, six_ice[..5])
  tab.click("More ice")
  expect supplies_of(tab) == "×6 ×0 ×0"
  expect refusal(tab) == ["This puzzle would win with nothing built."]
  tab.press("escape")
  expect shared(tab) == before and tab.is_disabled("Undo")
  expect tab.stored(:local, "progress") is none
  tab.click("Make a puzzle")
  expect supplies_of(tab) == "×0 ×0 ×0"
}

test "there's no link while the tray has too little to win with, or nothing" {
  set_time_limit(120s)
  tab = open_row(lake)
  _ = make(tab, six_ice + [(7, 4)])
  click_times(tab, "Less ice", 5)
  two_ice = link_of(tab)
  tab.click("Less ice")
  expect refusal(tab) == [looking, "Counting the spots that win…"]
  always(() => not tab.is_visible("Copy"), () => wait(1s))
  expect refusal(tab) == [no_way, "0 of 162 spots win."]
  tab.click("Less ice")
  expect refusal(tab) == ["Give your friend at least one piece."]
  expect tab.is_visible("Your friend's tray is empty.")
  click_times(tab, "More ice", 2)
  expect link_of(tab) == two_ice
}

// With under three ice, Pip has to live nearer than the maker had her.
test "a link comes once another answer is found, and goes when the tray changes" {
  set_time_limit(120s)
  tab = open_row(lake)
  _ = make(tab, six_ice + [(7, 4), (8, 4), (9, 4)])
  click_times(tab, "Less ice", 6)
  expect refusal(tab) == [looking]
  expect becomes_true(30s, () => tab.is_visible("Copy"))
  two_ice = link_of(tab)
  tab.click("Less ice")
  expect refusal(tab) == [looking]
  expect becomes_true(30s, () => tab.is_visible("Copy")) and link_of(tab) != two_ice

  tab.visit(link_of(tab))
  expect tray_of(tab) == ["Pip", "Ice", "×1"]
  mouse(tab).click(middle(3, 4))
  play_through(tab)
  expect verdict(tab) == won
}

test "a search that's overtaken by a change gives no link to a puzzle that can't be won" {
  // The first ice is behind the siren, so it's only the second that carries it to Pip.
  tab = open_row("ixisssssP")
  tab.click("Make a puzzle")
  for key in ["left", "left", "enter", "right", "right", "enter"] { tab.press(key) }
  tab.press_in("Less ice", "enter")
  expect tab.is_visible(looking)
  expect counts(tab, "6 of 163 spots win.") and tab.is_visible("Copy")
  tab.press_in("More woods", "enter")
  expect refusal(tab) == [looking]
  tab.press_in("Less ice", "enter")
  always(() => not tab.is_visible("Copy"), () => wait(1s))
  expect refusal(tab) == [no_way, "0 of 163 spots win."]
}
