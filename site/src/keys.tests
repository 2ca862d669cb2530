import test_tabs { BrowserTab, css, open_tab, role }
import ./helpers { click_spot, home_of, point, tally }
import ./speaker { DeafSpeaker, Speaker }

with test_tabs, Speaker = DeafSpeaker {}

fn press_times(tab: BrowserTab, key: Str, times: Int) {
  for _ in 0..times { tab.press(key) }
}

test "a valley can be won by keyboard alone" {
  tab = open_tab("/")
  tab.focus(css("#board"))
  tab.press("left")
  expect tab.texts(css(".stage .sr-only")) == ["The siren, row 7, column 2"]
  press_times(tab, "up", 9)
  tab.press("right")
  expect tab.texts(css(".stage .sr-only")) == ["Woods, row 1, column 3"]
  press_times(tab, "right", 4)
  tab.press("enter")
  expect home_of(tab, "Freya") == (6, 0)

  // Enter picks the cabin up again, and puts it down a step along.
  for key in ["enter", "right", "enter", "s", "s"] { tab.press(key) }
  expect home_of(tab, "Freya") == (7, 0) and tally(tab) == "8 of 8 joined in"
  tab.press("delete")
  expect home_of(tab, "Freya") is none
  tab.press("ctrl+z")
  expect home_of(tab, "Freya") == (7, 0)
}

test "Escape, the siren and Undo each abandon a drag" {
  tab = open_tab("/")
  click_spot(tab, 7, 2)
  tab.pointer_down()
  point(tab, 7, 0)
  key = each("escape", "s", "ctrl+z")
  tab.press(key)
  point(tab, 8, 0)
  tab.pointer_up()
  expect home_of(tab, "Freya") == if key == "ctrl+z" { none } else { some((7, 2)) }
}

test "the help gives each ground's loss, and closes" {
  tab = open_tab("/")
  tab.press("?")
  expect tab.texts(css("dialog .legend li"))
    == ["Snow −1 a step", "Ice no loss", "Woods −3 a step", "Ridge blocks it"]
  tab.click("Close")
  expect tab.count(role(:dialog)) == 0
}
