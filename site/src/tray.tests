import random
import test_tabs { BrowserTab, css, open_tab }
import ./helpers { tap_above_siren }
import ./speaker { DeafSpeaker, Speaker }

with test_tabs, Speaker = DeafSpeaker {}

fn make_a_move(tab: BrowserTab, edit rng: random.Rng) {
  piece = css(".piece:nth-child({1 + rng.below(tab.count(css(".piece")))})")
  match rng.below(7) {
    0 | 1 => if tab.is_enabled(piece) { tab.press_in(piece, "enter") }
    2 | 3 => tap_above_siren(tab, 1 + rng.below(2), "enter")
    4 => tap_above_siren(tab, 1 + rng.below(2), "delete")
    5 => tab.press("ctrl+z")
    else => tab.press("ctrl+shift+z")
  }
}

test "whatever the player has done, the card offers just the cabin that's in their hand" {
  set_time_limit(120s)
  tab = open_tab("/")
  tab.click(each("Deep Woods", "The Valley Howls Back", "Ghost", "Your Own Valley"))
  var rng = random.new(each(0..2))
  for _ in 0..30 {
    make_a_move(tab, edit rng)
    held = tab.texts(css(".piece[aria-pressed=true] span"))
    for advice in tab.texts(css(".advice")) {
      dog = tab.texts(css(".dog-card h3"))[0]
      expect (advice == "Click on the snow to build {dog} a cabin.") == (held == [dog])
    }
  }
}
