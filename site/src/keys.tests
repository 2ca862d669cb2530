import test_tabs { BrowserTab, css, open_tab, role, wait }
import ./device { middle, mouse }
import ./helpers { home_of, open_row, play_through, tally, tap_above_siren }
import ./speaker { DeafSpeaker, Speaker }

with test_tabs, Speaker = DeafSpeaker {}

fn press_times(tab: BrowserTab, key: Str, times: Int) {
  for _ in 0..times { tab.press(key) }
}

test "a valley can be won by keyboard alone" {
  tab = open_tab("/")
  tab.focus(css("#board"))
  tab.press("left")
  expect tab.texts(css(".stage .sr-only")) == ["The siren, row 7, column 2"]
  press_times(tab, "up", 9)
  tab.press("right")
  expect tab.texts(css(".stage .sr-only")) == ["Woods, row 1, column 3"]
  press_times(tab, "right", 4)
  tab.press("enter")
  expect home_of(tab, "Freya") == (6, 0)

  // Enter picks the cabin up again, and puts it down a step along.
  for key in ["enter", "right", "enter", "s", "s"] { tab.press(key) }
  expect home_of(tab, "Freya") == (7, 0) and tally(tab) == "8 of 8 joined in"
  tab.press("delete")
  expect home_of(tab, "Freya") is none
  tab.press("ctrl+z")
  expect home_of(tab, "Freya") == (7, 0)
}

test "Backspace takes back the piece that was clicked, and M mutes" {
  tab = open_tab("/")
  mouse(tab).click(middle(7, 2))
  expect home_of(tab, "Freya") == (7, 2)
  tab.press("backspace")
  expect home_of(tab, "Freya") is none
  tab.press("m")
  expect tab.attribute("Mute", "aria-pressed") == "true"
}

test "Escape, the siren and Undo each abandon a drag" {
  tab = open_tab("/")
  mouse(tab).click(middle(7, 2))
  mouse(tab).press(middle(7, 2))
  mouse(tab).move(middle(7, 0))
  key = each("escape", "s", "ctrl+z")
  tab.press(key)
  mouse(tab).move(middle(8, 0))
  mouse(tab).release()
  expect home_of(tab, "Freya") == if key == "ctrl+z" { none } else { some((7, 2)) }
}

test "the help gives each ground's loss, and closes" {
  tab = open_tab("/")
  tab.press("?")
  expect tab.texts(css("dialog .legend li"))
    == ["Snow −1 a step", "Ice no loss", "Woods −3 a step", "Ridge blocks it"]
  expect tab.has_text(css("dialog"), "drag the siren") and tab.is_visible("Puzzles for friends")
  tab.click("Close")
  expect tab.count(role(:dialog)) == 0
}

test "the keyboard can find out how long a sound takes to arrive" {
  tab = open_tab("/")
  tab.focus(css("#board"))
  for key in ["up", "up", "up", "right", "enter"] { tab.press(key) }
  expect tab.texts(css(".dog-card h3")) == ["Juniper"]
  var tips = List<Text>()
  for _ in 0..6 {
    tab.press("tab")
    wait(1s)
    tips += tab.texts(role(:tooltip))
  }

  expect tips.filter(tip => tip.starts_with("Arrives"))
    == ["Arrives after 2 beats", "Arrives after 3 beats", "Arrives after 3 beats"]
}

test "Tab can reach everything that has a tooltip" {
  tab = open_row("xP")
  tab.click(each("First Light", "Deep Woods", "Your Own Valley", "A Friend's Valley"))
  always(
    () => tab.count(css("[data-tip]:not(button, [tabindex='0'])")) == 0,
    () => {
      tab.press_in(css(".piece:first-child"), "enter")
      tap_above_siren(tab, 1, "enter")
      expect tab.count(css(".dog-card [data-tip]")) > 0
      play_through(tab)
      tab.click("How to play")
    },
  )
}

test "the peaks don't hide the cursor" {
  tab = open_tab("/")
  tab.click("Behind the Ridge")
  tab.focus(css("#board"))
  press_times(tab, "up", 3)
  press_times(tab, "right", 4)
  expect tab.texts(css(".stage .sr-only")) == ["Ridge, row 5, column 6"]
  expect tab.count(css(".ridge ~ .cursor")) == 1 and tab.count(css(".cursor ~ .ridge")) == 0
}

// In an SVG, what comes later is drawn on top.
test "only lettering is ever drawn over the cursor, and every dog's number is" {
  set_time_limit(120s)
  tab = open_tab("/")
  tab.click(each("Behind the Ridge", "Your Own Valley"))
  tab.focus(css("#board"))
  tab.press("up")
  always(
    () => tab.count(css(".cursor ~ :not(g), .cursor ~ * :not(g, text)")) == 0
      and tab.count(css(".cursor ~ * .figure")) == tab.count(css(".home")),
    () => {
      // This passes free snow, and in Your Own Valley a cabin, before and during a chorus.
      for key in ["up", "up", "right", "s", "left", "s", "right", "enter"] { tab.press(key) }
    },
  )
}
