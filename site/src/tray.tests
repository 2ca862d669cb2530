import random
import test_tabs { BrowserTab, css, open_tab, wait }
import ./device { middle, mouse }
import ./helpers {
  clear_all, home_of, open_own_valley, open_row, play_through, play_until, tap_above_siren,
}
import ./speaker { DeafSpeaker, Speaker }

with test_tabs, Speaker = DeafSpeaker {}

fn make_a_move(tab: BrowserTab, edit rng: random.Rng) {
  piece = css(".piece:nth-child({1 + rng.below(tab.count(css(".piece")))})")
  match rng.below(7) {
    0 | 1 => if tab.is_enabled(piece) { tab.press_in(piece, "enter") }
    2 | 3 => tap_above_siren(tab, 1 + rng.below(2), "enter")
    4 => tap_above_siren(tab, 1 + rng.below(2), "delete")
    5 => tab.press("ctrl+z")
    else => tab.press("ctrl+shift+z")
  }
}

test "whatever the player has done, the card offers just the cabin that's in their hand" {
  set_time_limit(120s)
  tab = open_tab("/")
  tab.click(each("Deep Woods", "The Valley Howls Back", "Ghost", "Your Own Valley"))
  var rng = random.new(each(0..2))
  for _ in 0..30 {
    make_a_move(tab, edit rng)
    held = tab.texts(css(".piece[aria-pressed=true] span"))
    for advice in tab.texts(css(".advice")) {
      dog = tab.texts(css(".dog-card h3"))[0]
      expect (advice == "Click on the snow to build {dog} a cabin.") == (held == [dog])
    }
  }
}

test "Clear all asks first in Your Own Valley, and is one step to undo" {
  set_time_limit(120s)
  tab = open_own_valley()
  play_through(tab)
  ground = tab.count(css("#board .woods, #board .ridge, #board .glint"))
  tab.click("Clear all")
  expect tab.has_text(css("dialog"), "All of its cabins, woods, ice and ridges will go.")
  tab.press("escape")
  expect tab.count(css("dialog")) == 0 and tab.is_disabled("Undo")
  expect tab.count(css(".home")) == 16 and tab.texts(css(".beat")) == ["Beat 104"]
  clear_all(tab)
  expect tab.count(css(".home, #board .woods, #board .ridge, #board .glint, .score")) == 0
  tab.click("Undo")
  expect tab.count(css(".home")) == 16 and tab.is_disabled("Undo")
  expect tab.count(css("#board .woods, #board .ridge, #board .glint")) == ground
}

test "Clear all doesn't ask in a puzzle" {
  tab = open_tab("/")
  tap_above_siren(tab, 1, "enter")
  expect home_of(tab, "Freya") == (1, 5)
  tab.click("Clear all")
  expect home_of(tab, "Freya") is none and tab.count(css("dialog")) == 0
}

test "declining either question changes nothing, and nor do the keys while it's asked" {
  (button, loss) = each(
    ("Clear all", "All of its cabins, woods, ice and ridges will go."),
    ("Put it back as it was sent", "Every change that you've made to it will go."),
  )

  tab = open_row("xP")
  for (piece, rows) in [("Nova", 1), ("Woods", 2)] {
    tab.press_in(piece, "enter")
    tap_above_siren(tab, rows, "enter")
  }

  tab.click("Undo")
  play_until(tab, 2)
  tab.press_in("Woods", "enter")
  before = (tab.texts(css("main")), tab.stored(:local, "progress"))
  tab.click(button)
  expect tab.has_text(css("dialog"), loss)
  for key in ["ctrl+z", "s"] { tab.press(key) }
  if each(true, false) { tab.press("escape") } else { tab.click("Cancel") }
  expect (tab.texts(css("main")), tab.stored(:local, "progress")) == before
  expect tab.count(css("dialog")) == 0 and tab.is_enabled("Undo") and tab.is_enabled("Redo")
  expect tab.attribute("Woods", "aria-pressed") == "true"
  wait(400ms)
  expect tab.texts(css(".beat")) == ["Beat 3"]
}

test "what another tab builds while the question is up comes back with Undo" {
  tab = open_row("xP")
  tab.click("Clear all")
  other = open_row("xP")
  other.press_in("Nova", "enter")
  tap_above_siren(other, 1, "enter")
  tab.click("Clear it")
  expect other.count(css(".home")) == 0
  tab.click("Undo")
  expect (home_of(tab, "Pip"), home_of(tab, "Nova")) == (some((1, 4)), some((0, 3)))
}

test "Ghost's tray has three dogs and two ice, and no third can be laid" {
  tab = open_tab("/")
  tab.click("Ghost")
  expect tab.texts(css(".piece span")) == ["Tundra", "Otto", "Nova", "Ice", "×2"]
  ice = tab.count(css("#board .glint"))
  tab.click("Ice")
  for column in 4..=5 { mouse(tab).click(middle(column, 1)) }
  expect tab.texts(css(".left")) == ["×0"] and tab.is_disabled("Ice")
  mouse(tab).click(middle(6, 1))
  expect tab.count(css("#board .glint")) == ice + 2
}
