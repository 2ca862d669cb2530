import random
import test_tabs { BrowserTab, css, open_tab }
import ./device { finger, middle, mouse, open_touch_tab }
import ./helpers {
  has_mark, home_of, open_row, puzzle_link, shared, supplies_of, tap_above_siren, tray_of,
}
import ./speaker { DeafSpeaker, Speaker }

with test_tabs, Speaker = DeafSpeaker {}

fn press_all(tab: BrowserTab, keys: Str) {
  for key in keys.words() { tab.press(key) }
}

test "only an open valley can be made into a puzzle" {
  tab = open_row("xP")
  expect tab.is_visible("Make a puzzle")
  tab.click("Your Own Valley")
  expect tab.is_visible("Make a puzzle")
  tab.click("First Light")
  expect not tab.is_visible("Make a puzzle")
  tab.visit(puzzle_link("Easy", "1-N", "xP"))
  expect tab.texts(css("h2")) == ["Easy"] and not tab.is_visible("Make a puzzle")
}

test "a click marks a cabin or ground, but not the snow or the siren, and a drag marks nothing" {
  set_time_limit(120s)
  tab = open_row("xiiwP")
  tab.click("Shovel")
  tab.click("Make a puzzle")
  for column in [0, 5] { mouse(tab).click(middle(column, 4)) }
  for column in [0, 1, 4] { mouse(tab).drag(middle(column, 4), middle(3, 3)) }
  mouse(tab).drag(middle(1, 4), middle(2, 4))
  expect tab.count(css(".mark")) == 0 and tab.is_visible("Your friend's tray is empty.")
  for column in [3, 1, 4, 2] { mouse(tab).click(middle(column, 4)) }
  expect tray_of(tab) == ["Pip", "Ice", "×2", "Woods", "×1"] and tab.count(css(".mark")) == 4
  mouse(tab).click(middle(1, 4))
  expect tray_of(tab) == ["Pip", "Ice", "×1", "Woods", "×1"]
  expect has_mark(tab, 2, 4) and not has_mark(tab, 1, 4)
  expect tab.stored(:local, "progress") is none and home_of(tab, "Pip") == (4, 4)
}

test "the keyboard marks and unmarks, and is told which pieces are marked" {
  tab = open_row("xiP")
  tab.press_in("Make a puzzle", "enter")
  press_all(tab, "right enter right enter right space")
  expect tray_of(tab) == ["Pip", "Ice", "×1"]
  expect tab.texts(css(".stage .sr-only")) == ["Pip, row 5, column 3, marked"]
  tab.press("enter")
  expect tray_of(tab) == ["Ice", "×1"]
  expect tab.texts(css(".stage .sr-only")) == ["Pip, row 5, column 3"]
  tab.press("escape")
  expect tab.is_focused("Make a puzzle")
}

test "a tap marks a piece, and a pinch or a canceled touch doesn't" {
  tab = open_touch_tab()
  tab.click("Your Own Valley")
  tab.click("Make a puzzle")
  finger(tab).press(middle(4, 1))
  tab.cancel_touch()
  finger(tab).press(middle(4, 1))
  finger(tab, number: 2).press(middle(8, 1))
  finger(tab, number: 2).move(middle(10, 1))
  finger(tab, number: 2).release()
  finger(tab).release()
  expect tray_of(tab) == []
  finger(tab).click(middle(4, 1))
  expect tray_of(tab) == ["Maple"] and has_mark(tab, 4, 1)
}

test "Escape, Cancel and changing valleys each end it, and drop the marks and the counts" {
  tab = open_row("xP")
  tab.click("Make a puzzle")
  press_all(tab, "right right enter")
  tab.press_in("More ridge", "enter")
  expect has_mark(tab, 1, 4) and supplies_of(tab) == "×0 ×0 ×1"
  match each(0..3) {
    0 => tab.press("escape")
    1 => tab.click("Cancel")
    else => for title in ["Your Own Valley", "A Friend's Valley"] { tab.click(title) }
  }

  expect not has_mark(tab, 1, 4) and tray_of(tab).size == 19
  tab.click("Make a puzzle")
  expect not has_mark(tab, 1, 4) and tray_of(tab) == [] and supplies_of(tab) == "×0 ×0 ×0"
}

test "no key changes the valley, its save or Undo while a puzzle is being made" {
  set_time_limit(120s)
  var rng = random.new(each(0..3))
  tab = open_row("xiP")
  for (piece, rows) in [("Nova", 1), ("Woods", 2)] {
    tab.press_in(piece, "enter")
    tap_above_siren(tab, rows, "enter")
  }

  tab.press("ctrl+z")
  before = (shared(tab), tab.stored(:local, "progress"))
  tab.press_in("Make a puzzle", "enter")
  tab.press("up")
  for step in ["up", "down", "right", "right", "down"] {
    var keys = ["enter", "delete", "ctrl+z", "ctrl+shift+z", "s"]
    rng.shuffle(edit keys)
    for key in keys {
      tab.press(key)
      expect tab.stored(:local, "progress") == before.1
    }

    tab.press(step)
  }

  expect tray_of(tab) == ["Nova", "Pip", "Ice", "×1"]
  for button in ["More woods", "Less ice", "More ridge"] { tab.press_in(button, "enter") }
  expect supplies_of(tab) == "×0 ×1 ×1" and tab.stored(:local, "progress") == before.1
  tab.press("escape")
  expect shared(tab) == before.0 and tab.is_enabled("Redo")
  tab.press("ctrl+z")
  expect home_of(tab, "Nova") is none and tab.is_disabled("Undo")
}

test "a marked piece that another tab takes away is no longer handed over" {
  tab = open_row("xiP")
  tab.click("Make a puzzle")
  press_all(tab, "right right enter right enter")
  other = open_row("xiP")
  other.press_in("Woods", "enter")
  other.focus(css("#board"))
  press_all(other, "right right delete enter")
  expect tray_of(tab) == ["Pip"] and not has_mark(tab, 1, 4)
}

test "a count that's been changed goes down too when another tab takes a marked piece away" {
  tab = open_row("xiP")
  tab.click("Make a puzzle")
  press_all(tab, "right right enter right enter")
  for button in ["More ice", "More ice", "More woods"] { tab.press_in(button, "enter") }
  other = open_row("xiP")
  other.focus(css("#board"))
  press_all(other, "right right delete")
  expect supplies_of(tab) == "×2 ×1 ×0"
  other.press("ctrl+z")
  expect supplies_of(tab) == "×3 ×1 ×0" and has_mark(tab, 1, 4)
}

test "the keyboard changes a count, and carries on from a button that has just been disabled" {
  tab = open_row("xiP")

  // The click moves this test to Chromium, which has its own rules for the focus.
  mouse(tab).click(middle(9, 9))
  tab.press_in("Make a puzzle", "enter")
  press_all(tab, "tab enter space tab enter")
  expect supplies_of(tab) == "×2 ×1 ×0"
  press_all(tab, "shift+tab enter enter")
  expect supplies_of(tab) == "×2 ×0 ×0" and tab.is_disabled("Less woods")
  tab.press("tab")
  expect tab.is_focused("More woods")
  press_all(tab, "enter shift+tab space escape")
  expect tab.is_focused("Make a puzzle")
}

test "on a phone, each count is between its buttons, which take a tap and stay where they are" {
  set_time_limit(120s)
  tab = open_touch_tab(size: (each(320, 390), 900))
  for button in ["Your Own Valley", "Make a puzzle"] { tab.tap(button) }
  for i, ground in ["ice", "woods", "ridge"] {
    (less, more) = (tab.bounding_box("Less {ground}"), tab.bounding_box("More {ground}"))
    count = tab.bounding_box(css(".supply:nth-child({i + 1}) .left"))
    expect less.x + less.width <= count.x and count.x + count.width <= more.x and less.y == more.y
    expect less.width >= 24.0 and less.height >= 44.0
    for _ in 0..i + 2 { tab.tap("More {ground}") }
    tab.tap("Less {ground}")
    expect tab.bounding_box("More {ground}") == more
  }

  expect supplies_of(tab) == "×1 ×2 ×3" and not tab.overflows_horizontally(css("html"))
}

test "How to play mentions the counts" {
  tab = open_tab("/")
  tab.click("How to play")
  expect tab.has_text(css(".help"), "Use − and + in your friend's tray to give less ice, woods or")
}
