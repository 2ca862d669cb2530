// Moving the siren, on the page.
import test_tabs { css, open_tab, wait }
import ./device { finger, middle, mouse, open_touch_tab }
import ./helpers {
  clear_all, fresh_start, home_of, open_own_valley, open_row, play_through, put_back, shared,
  siren_of, tally, tap_above_siren,
}
import ./speaker { DeafSpeaker, Speaker }

with test_tabs, Speaker = DeafSpeaker {}

test "the siren is dragged in one step, outlasts Clear all, and is saved and shared" {
  set_time_limit(120s)
  tab = open_own_valley()
  mouse(tab).drag(middle(0, 5), middle(14, 3))
  play_through(tab)
  expect tally(tab) == "16 of 16 joined in"
  tab.type("Beat", "3")
  expect tab.count(css(".lane button")) == 3
  for howl in ["Pip's howl on beat 2", "Nova's howl on beat 3", "Tundra's howl on beat 3"] {
    expect tab.count(howl) == 1
  }

  clear_all(tab)
  expect siren_of(tab) == (14, 3) and tab.count(css(".home")) == 0
  tab.click("Undo")
  expect siren_of(tab) == (14, 3) and tab.count(css(".home")) == 16
  tab.click("Undo")
  expect siren_of(tab) == (0, 5) and tab.is_disabled("Undo")
  tab.click("Redo")
  tab.reload()
  expect siren_of(tab) == (14, 3)
  expect siren_of(open_tab(shared(tab), browser: "friend")) == (14, 3)
}

test "the siren can't be put on a cabin, on ice or outside the valley, or be shoveled" {
  set_time_limit(120s)
  tab = open_own_valley()
  for (column, row) in [(4, 1), (7, 3), (7, -2)] {
    mouse(tab).drag(middle(0, 5), middle(column, row))
  }

  tab.click("Shovel")
  mouse(tab).click(middle(0, 5))
  mouse(tab).drag(middle(0, 5), middle(1, 5))
  expect siren_of(tab) == (0, 5) and home_of(tab, "Maple") == (4, 1) and tab.is_disabled("Undo")
}

test "Enter picks the siren up and puts it down, and Escape lets go of it" {
  tab = open_row("xP")
  tap_above_siren(tab, 0, "delete")
  expect tab.count(css(".lifted")) == 0
  for key in ["enter", "right", "enter"] { tab.press(key) }
  expect siren_of(tab) == (0, 4) and tab.is_disabled("Undo")
  for key in ["escape", "left", "enter", "up"] { tab.press(key) }
  expect tab.texts(css(".stage .sr-only")) == ["Snow, row 4, column 1, moving the siren"]
  expect tab.count(css(".lifted, .proposal")) == 2
  for key in ["enter", "up", "enter"] { tab.press(key) }
  expect siren_of(tab) == (0, 3) and tab.count(css(".lifted, .proposal")) == 0
  for key in ["down", "enter", "escape", "up", "enter"] { tab.press(key) }
  expect siren_of(tab) == (0, 3)

  // Its old spot is free snow now.
  tab.press_in("Nova", "enter")
  tab.focus(css("#board"))
  for key in ["down", "down", "enter"] { tab.press(key) }
  expect home_of(tab, "Nova") == (0, 4)
}

test "a finger moves the siren and ends the chorus, unless its touch is canceled" {
  tab = open_touch_tab()
  tab.click("Your Own Valley")
  play_through(tab)
  for is_canceled in [true, false] {
    expect siren_of(tab) == (0, 5) and tally(tab) == "16 of 16 joined in"
    finger(tab).press(middle(0, 5))
    finger(tab).move(middle(1, 5))
    if is_canceled { tab.cancel_touch() } else { finger(tab).release() }
  }

  expect siren_of(tab) == (1, 5) and tally(tab) == "0 of 16 joined in"
}

test "a friend's valley whose siren has moved stays in the row, until it's put back" {
  tab = open_row("xiiiiiiiiP")
  mouse(tab).drag(middle(0, 4), middle(0, 3))
  tab.click("First Light")
  tab.reload()
  tab.click("A Friend's Valley")
  expect siren_of(tab) == (0, 3)
  put_back(tab)
  expect siren_of(tab) == (0, 4) and tab.is_disabled("Put it back as it was sent")
  tab.click("First Light")
  expect not tab.is_visible("A Friend's Valley")
}

test "a puzzle's siren stays put, even if the save says otherwise" {
  tab = open_tab("/")
  mouse(tab).drag(middle(1, 6), middle(2, 6))
  tap_above_siren(tab, 0, "enter")
  expect siren_of(tab) == (1, 6) and tab.count(css(".lifted")) == 0 and tab.is_disabled("Undo")
  spot = `{"column": 2, "row": 6}`
  tab.store(:local, "progress", `{"sirens": {"first-light": ` + spot + `, "open": ` + spot + "}}")
  tab.reload()
  expect siren_of(tab) == (1, 6)
  tab.click("Your Own Valley")
  expect siren_of(tab) == (2, 6)
}

test "when another tab moves the siren, this tab's chorus and its Undo end" {
  tab = open_row("xP")
  tab.press_in("Nova", "enter")
  tap_above_siren(tab, 2, "enter")
  play_through(tab)
  other = open_row("xP")
  tap_above_siren(other, 0, "enter")
  tap_above_siren(other, 1, "enter")
  expect siren_of(tab) == (0, 3) and tally(tab) == "0 of 2 joined in" and tab.is_disabled("Undo")
}

test "moving the siren ends the notice of a save that can't be read" {
  tab = open_row("xP")
  tab.store(:local, "progress", "\{ not JSON")
  tab.reload()
  tap_above_siren(tab, 0, "enter")
  expect tab.is_visible(fresh_start)
  tap_above_siren(tab, 1, "enter")
  wait(1s)
  expect not tab.is_visible(fresh_start)
}
