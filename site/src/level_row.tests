// Opening friends' puzzles, and their places in the row.
import random
import test_tabs { BrowserTab, css, open_blank_tab, open_tab, wait }
import ./friends_valley { row_code }
import ./helpers {
  damaged_link, fresh_start, home_of, open_own_valley, play_through, puzzle_link, puzzles_in_row,
  shared, tally, tap_above_siren, tray_of, verdict,
}
import ./speaker { DeafSpeaker, Speaker }

with test_tabs, Speaker = DeafSpeaker {}

// Pip hears the siren, and Nova wins on any spot near it.
fn easy_link(title: Str) -> Text { puzzle_link(title, "1-N", "xP") }

fn win(tab: BrowserTab) {
  tap_above_siren(tab, 1, "enter")
  play_through(tab)
  expect verdict(tab) == "The valley howls back! Every dog joined in."
}

test "a friend's puzzle has its title and its tray, but no hint and no next valley" {
  tab = open_tab(easy_link("<i>Easy</i>"))
  expect tab.texts(css("h2")) == ["<i>Easy</i>"] and puzzles_in_row(tab) == ["<i>Easy</i>"]
  expect tab.has_text(css(".story"), "every dog sings once.") and tray_of(tab) == ["Nova"]
  expect tab.count(css("summary")) == 0 and not tab.is_visible("Put it back as it was sent")
  expect tab.count(css("nav button")) == 10 and not tab.is_visible(damaged_link)
  play_through(tab)
  expect (tally(tab), verdict(tab)) == ("1 of 2 joined in", "Nova had no cabin.")
  win(tab)
  expect puzzles_in_row(tab) == ["<i>Easy</i>, won"] and not tab.is_visible("Next valley")

  // Share sends the answer back as a valley.
  maker = open_tab(shared(tab), browser: "maker")
  expect maker.texts(css("h2")) == ["A Friend's Valley"] and puzzles_in_row(maker) == []
  expect (home_of(maker, "Nova"), home_of(maker, "Pip")) == (some((0, 3)), some((1, 4)))
}

test "a puzzle stays in the row with its pieces and its prize, and its link comes back to it" {
  tab = open_tab(easy_link("Easy"))
  win(tab)
  tab.visit(puzzle_link("Easy", "2-N", "xP"))
  tab.visit(easy_link("First Light"))
  tab.visit("/")
  expect puzzles_in_row(tab) == ["Easy, won", "Easy 2", "First Light"]
  expect tab.count(css("nav .won")) == 1 and home_of(tab, "Juniper") == (2, 4)
  tab.visit(easy_link("Easy"))
  expect puzzles_in_row(tab).size == 3 and home_of(tab, "Nova") == (0, 3)
  tab.click("Easy 2")
  tab.reload()
  expect tab.attribute("Easy 2", "aria-current") == "true" and home_of(tab, "Nova") is none
  expect tally(tab) == "0 of 2 sang twice"
}

test "a link that's cut short is called damaged, even before its code begins" {
  link = easy_link("Easy")
  tab = open_tab(link[..each(3, 7, 8, 9, 17, 22, 100, link.size - 1)])
  expect tab.is_visible(damaged_link) and tab.texts(css("h2")) == ["First Light"]
  expect puzzles_in_row(tab) == [] and tab.stored(:local, "progress") is none
}

test "an address that isn't a link isn't called damaged" {
  tab = open_tab(each("/", "/?", "/?p=1", "/?from=chat"))
  expect not tab.is_visible(damaged_link)
}

test "opening a puzzle keeps a save that can't be read, and says so" {
  tab = open_blank_tab()
  tab.store(:local, "progress", "\{ not JSON")
  tab.visit(easy_link("Easy"))
  wait(1s)
  expect tab.is_visible(fresh_start)
  expect puzzles_in_row(tab) == ["Easy"] and tab.stored(:local, "progress.unread") == "\{ not JSON"
}

test "puzzles outlast a save that can't be read, and one whose receipt can't be read comes first" {
  tab = open_tab(easy_link("B"))
  tab.visit(easy_link("A"))
  win(tab)
  expect puzzles_in_row(tab) == ["B", "A, won"] and home_of(tab, "Nova") == (0, 3)
  tab.store(:local, "progress", "oops")
  tab.visit("/")
  expect tab.texts(css("h2")) == ["First Light"] and tab.is_visible(fresh_start)
  expect puzzles_in_row(tab) == ["B", "A"]
  tab.click("A")
  expect tray_of(tab) == ["Nova"] and home_of(tab, "Nova") is none

  receipt = "opened/puzzle-41-1-N-{row_code("xP")}"
  expect tab.stored(:local, receipt) == "2"
  tab.store(:local, receipt, "oops")
  tab.reload()
  expect puzzles_in_row(tab) == ["A", "B"]
}

test "a puzzle can be played when there's no room to save it" {
  tab = open_blank_tab()
  tab.set_storage_full(true)
  tab.visit(easy_link("Easy"))
  win(tab)
  tab.click("Too Soon")
  expect puzzles_in_row(tab) == ["Easy, won"]
}

test "ten puzzles with long titles can all be tapped on a phone, and take a third of it at most" {
  set_time_limit(120s)
  tab = open_blank_tab()
  tab.resize(360, 740)
  endings = ["W".repeat(29), "🐺".repeat(29), " howls in the deep dark woods"]
  for i in 0..10 { tab.visit(easy_link("{i}{endings[i % 3]}")) }
  boxes = tab.bounding_boxes(css("nav button"))
  expect boxes.size == 19 and not tab.overflows_horizontally(css("html"))
  for i, box in boxes {
    expect box.x >= 0.0 and box.x + box.width <= 360.0 and min(box.width, box.height) >= 28.0
    expect not boxes[..i].any(other => other.overlaps(box))
  }

  expect tab.bounding_box(css("nav")).height <= 740.0 / 3.0
}

fn forget(tab: BrowserTab) {
  tab.click("Forget this puzzle")
  tab.click("Forget it")
}

test "a puzzle that's forgotten leaves nothing behind, and the rest keep their order" {
  tab = open_tab("/")
  expect not tab.is_visible("Forget this puzzle")
  tab.click("Your Own Valley")
  for title in ["Two", "Three"] { tab.visit(easy_link(title)) }
  before = tab.stored(:local, "progress")
  tab.visit(easy_link("Four"))
  win(tab)
  forget(tab)
  expect tab.texts(css("h2")) == ["Your Own Valley"] and tab.stored(:local, "progress") == before
  tab.reload()
  expect tab.texts(css("h2")) == ["Your Own Valley"] and puzzles_in_row(tab) == ["Two", "Three"]
  tab.visit(easy_link("Four"))
  tab.click("Two")
  forget(tab)
  expect puzzles_in_row(tab) == ["Three", "Four"]
}

test "declining to forget a puzzle changes nothing" {
  tab = open_tab(easy_link("Easy"))
  win(tab)
  before = (tab.texts(css("header, main")), tab.stored(:local, "progress"), tab.address())
  tab.click("Forget this puzzle")
  expect tab.has_text(css("dialog"), "with your pieces and any prize")
  if each(true, false) { tab.press("escape") } else { tab.click("Cancel") }
  expect (tab.texts(css("header, main")), tab.stored(:local, "progress"), tab.address()) == before
}

test "a tab that shows a won puzzle doesn't bring it back when another tab forgets it" {
  tab = open_tab(easy_link("Easy"))
  win(tab)
  other = open_tab(easy_link("Easy"))
  forget(other)
  expect tab.texts(css("h2")) == ["Your Own Valley"] and tab.is_disabled("Undo")
  tab.reload()
  expect puzzles_in_row(tab) == [] and puzzles_in_row(other) == []
  tab.visit(easy_link("Easy"))
  expect puzzles_in_row(tab) == ["Easy"] and home_of(tab, "Nova") is none
}

test "when two tabs are asked to forget one puzzle, the second doesn't forget another valley" {
  tab = open_own_valley()
  tab.press_in("Nova", "enter")
  tap_above_siren(tab, 1, "enter")
  tab.visit(easy_link("Easy"))
  tab.click("Forget this puzzle")
  forget(open_tab(easy_link("Easy")))
  tab.click("Forget it")
  expect puzzles_in_row(tab) == [] and home_of(tab, "Nova") == (0, 4)
}

fn everything_stored(tab: BrowserTab) -> Map<Text, Text?> {
  Map.of(tab.stored_keys(:local), key => (key, tab.stored(:local, key)))
}

// Each tab has a browser of its own, so none has seen what the others saved since `before`. Now
// they all hear of it, and where several wrote under one key, the last of them wins.
fn exchange_saves(tabs: [BrowserTab], before: Map<Text, Text?>) {
  var saves = Map<Text, Text?>()
  for tab in tabs {
    for key in before.keys() + tab.stored_keys(:local) {
      text = tab.stored(:local, key)
      if text != (before.get(key) else none) { saves[key] = text }
    }
  }

  for tab in tabs {
    for key, text in saves { tab.store(:local, key, text) }
  }
}

test "whatever tabs save at the same moment, a puzzle keeps its place until it's forgotten" {
  set_time_limit(120s)
  var rng = random.new(each(0..3)), row = List<Text>()
  var tabs = List.filled_by(3, i => open_tab("/", browser: "{i}"))
  for round in 0..6 {
    before = everything_stored(tabs[0])
    var opened = List<Text>(), shown = List<(BrowserTab, List<Text>, Text)>()
    for i, tab in tabs {
      if round == 0 or rng.below(2) == 0 {
        opened.push("{9 - round}.{i}")
        tab.visit(easy_link("{9 - round}.{i}"))
      } else {
        tab.press_in(row[rng.below(row.size)], "enter")
        tap_above_siren(tab, 1 + rng.below(3), "enter")
      }

      shown.push((tab, tab.texts(css("h2")), tab.address()))
    }

    rng.shuffle(edit tabs)
    exchange_saves(tabs, before)
    now = puzzles_in_row(tabs[0])
    expect now.sorted() == (row + opened).sorted() and now[..row.size] == row
    for (tab, title, address) in shown {
      expect (tab.texts(css("h2")), tab.address(), puzzles_in_row(tab)) == (title, address, now)
    }

    row = now
  }

  for title in row[..3] {
    before = everything_stored(tabs[0])
    for tab in tabs[..2] { tab.press_in(title, "enter") }
    tabs[0].reload()
    forget(tabs[0])
    exchange_saves(tabs.reversed(), before)
    expect tabs[1].texts(css("h2")) == ["Your Own Valley"]
  }

  for tab in tabs { expect puzzles_in_row(tab) == row[3..] }
}

test "puzzles in an older save keep their places, pieces and prizes, and can be forgotten" {
  tab = open_blank_tab()
  ids = ["Two", "One"].map(title => "puzzle-{easy_link(title).cut('=').1 else ""}")
  nova = `[{"piece":{"cabin":"nova"},"spot":{"column":0,"row":3}}]`
  plans = "\{\"{ids[0]}\":{nova},\"{ids[1]}\":[]}"
  tab.store(
    :local,
    "progress",
    "\{\"last_level\":\"{ids[0]}\",\"won\":[\"{ids[0]}\"],\"plans\":{plans}}",
  )
  tab.visit("/")
  expect tab.texts(css("h2")) == ["Two"] and home_of(tab, "Nova") == (0, 3)
  for title in ["New", "Two"] { tab.visit(easy_link(title)) }
  expect puzzles_in_row(tab) == ["Two, won", "One", "New"]
  forget(tab)
  tab.reload()
  expect puzzles_in_row(tab) == ["One", "New"]
}
