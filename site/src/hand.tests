import test_tabs { BrowserTab, css, open_tab, wait }
import ./device { desktop, finger, middle, mouse, open_device, open_touch_tab, phone }
import ./helpers {
  changes_since, clear_all, home_of, open_own_valley, play_through, play_until, pose, shared, tally,
}
import ./picture { Point }
import ./speaker { DeafSpeaker, Speaker }

with test_tabs, Speaker = DeafSpeaker {}

test "a click on the snow builds Freya's cabin, and the chorus goes all the way round" {
  tab = open_tab("/")
  mouse(tab).click(middle(7, 2))
  expect home_of(tab, "Freya") == (7, 2)
  play_through(tab)
  expect tally(tab) == "8 of 8 joined in"
}

test "a cabin can't be built on a ridge or a neighbor, and a neighbor can't be dragged" {
  tab = open_tab("/")
  mouse(tab).click(middle(7, 4))
  mouse(tab).drag(middle(4, 2), middle(5, 1))
  expect home_of(tab, "Freya") is none and home_of(tab, "Nova") == (4, 2)
  expect tab.is_disabled("Undo")
}

test "a drag from the tray, a drag across the snow and the shovel are one step each" {
  tab = open_tab("/")
  mouse(tab).press_in_tray("Freya")
  mouse(tab).move(middle(5, 1))
  mouse(tab).move(middle(6, 1))
  mouse(tab).release()
  expect tab.attribute("Freya", "aria-pressed") == "false"
  mouse(tab).press(middle(6, 1))
  mouse(tab).move(middle(7, 1))
  mouse(tab).move(middle(8, 1))
  mouse(tab).release()
  tab.click("Shovel")
  mouse(tab).click(middle(8, 1))
  expect home_of(tab, "Freya") is none
  for spot in [some((8, 1)), some((6, 1)), none] {
    tab.click("Undo")
    expect home_of(tab, "Freya") == spot
  }

  tab.click("Redo")
  expect home_of(tab, "Freya") == (6, 1)
}

test "a dog who's chosen in the tray moves house" {
  tab = open_tab("/")
  mouse(tab).click(middle(7, 2))
  tab.click("Freya")
  mouse(tab).click(middle(8, 0))
  mouse(tab).click(middle(9, 0))
  expect home_of(tab, "Freya") == (8, 0)
}

test "moving a cabin ends the chorus, but a click on it doesn't" {
  tab = open_tab("/")
  mouse(tab).click(middle(7, 2))
  play_until(tab, 3)
  mouse(tab).click(middle(7, 2))
  expect pose(tab, "Juniper") == "howling"
  mouse(tab).drag(middle(7, 2), middle(7, 1))
  wait(5s)
  expect (pose(tab, "Juniper"), tally(tab)) == ("waiting", "0 of 8 joined in")
}

test "a second finger can't take a drag over, and a touch that's canceled builds nothing" {
  tab = open_touch_tab()
  finger(tab).press(middle(7, 2))
  finger(tab, number: 2).press(middle(7, 0))
  finger(tab, number: 2).release()
  expect home_of(tab, "Freya") == (7, 2)
  tab.cancel_touch()
  expect home_of(tab, "Freya") is none and tab.is_disabled("Undo")
}

test "a pinch is left to the browser to zoom, and builds nothing" {
  tab = open_touch_tab()
  finger(tab).press(middle(7, 2))
  finger(tab, number: 2).press(middle(7, 0))
  finger(tab, number: 2).move(middle(8, 0))
  finger(tab, number: 2).release()
  finger(tab).release()
  expect home_of(tab, "Freya") is none and tab.is_disabled("Undo")
}

test "a pinch on free snow leaves the chorus on show, and a tap there builds and clears it" {
  tab = open_touch_tab()
  play_through(tab)
  finger(tab).press(middle(7, 2))
  expect tally(tab) == "2 of 8 joined in"
  finger(tab, number: 2).press(middle(7, 0))
  finger(tab, number: 2).move(middle(8, 0))
  finger(tab, number: 2).release()
  finger(tab).release()
  expect home_of(tab, "Freya") is none and tab.is_disabled("Undo")
  expect tab.texts(css(".beat")) == ["Beat 11"] and tally(tab) == "2 of 8 joined in"

  finger(tab).click(middle(7, 2))
  expect home_of(tab, "Freya") == (7, 2)
  expect tab.count(css(".score")) == 0 and tally(tab) == "0 of 8 joined in"
}

type Mishap = canceled | pinch | drag_then_canceled | drag_then_pinch

type Start = valley(Point) | tray(Text) | slider

// The first finger lands at the start, and the second on free snow in Ghost.
fn slip(tab: BrowserTab, mishap: Mishap, start: Start) {
  (first, second) = (finger(tab), finger(tab, number: 2))
  match start {
    :valley(at) => first.press(at)
    :tray(piece) => first.press_in_tray(piece)
    :slider => tab.finger_down("Beat", 200.0, 10.0)
  }

  if mishap is :drag_then_canceled | :drag_then_pinch { first.move(middle(5, 1)) }
  if mishap is :canceled | :drag_then_canceled { return tab.cancel_touch() }
  second.press(middle(11, 7))
  second.move(middle(12, 7))
  first.move(middle(4, 1))
  second.release()
  first.release()
}

test "a pinch or a canceled touch changes nothing, wherever it starts and whatever is in hand" {
  set_time_limit(120s)
  mishap = Mishap.all[each(0..Mishap.all.size)]
  (held, is_playing) = each(("Nova", true), ("Ice", false), ("Shovel", false))
  tab = open_touch_tab()
  tab.click("Ghost")
  mouse(tab).click(middle(6, 9))
  play_until(tab, 8)
  if not is_playing { tab.type("Beat", "7") }
  tab.click(held)
  tab.click("Freya's howl on beat 3")
  save = tab.stored(:local, "progress")

  // The spots are free snow, the player's cabin, a neighbor's and a ridge.
  starts: List<Start> = [
    :valley(middle(6, 1)), :valley(middle(6, 9)), :valley(middle(2, 2)), :valley(middle(4, 4)),
    :tray("Tundra"), :tray("Ice"), :slider,
  ]

  for start in starts {
    before = (tab.screen(), tab.value("Beat"))
    slip(tab, mishap, start)
    expect (tab.screen(), tab.value("Beat")) == before
    expect tab.stored(:local, "progress") == save
  }

  wait(400ms)
  expect tab.value("Beat") == if is_playing { "9" } else { "7" }
}

test "a canceled drag from a tag or a horn leaves the chorus, and the next drag starts afresh" {
  set_time_limit(120s)
  device = open_device(phone)
  tab = device.tab
  tab.click("Your Own Valley")
  link = shared(tab)
  play_through(tab)
  for handle in [device.number_of("Maple"), device.horn(0.9)] {
    device.press(handle)
    device.move(middle(3, 5))
    expect tab.count(css(".score")) == 0
    tab.cancel_touch()
    expect tab.texts(css(".beat")) == ["Beat 104"] and tab.is_disabled("Undo")
  }

  device.drag(middle(4, 1), middle(5, 1))
  expect tab.count(css(".score")) == 0 and changes_since(tab, link) == [(4, 1, "s"), (5, 1, "M")]
}

test "a drag from a tag does nothing after Escape, and one into the sky takes just that dog" {
  set_time_limit(120s)
  device = open_device(desktop)
  tab = device.tab
  tab.click("Your Own Valley")
  link = shared(tab)
  device.press(device.number_of("Maple"))
  device.move(middle(3, 5))
  expect home_of(tab, "Maple") == (3, 5)
  tab.press("escape")
  device.move(middle(3, 6))
  device.release()
  expect shared(tab) == link and tab.is_disabled("Undo")

  device.drag(device.number_of("Maple"), middle(4, -2))
  expect changes_since(tab, link) == [(4, 1, "s")]
  tab.click("Undo")
  expect shared(tab) == link and tab.is_disabled("Undo")
}

test "a drag from the tray doesn't put its piece in hand, but the next click there does" {
  set_time_limit(120s)
  device = open_device(desktop)
  tab = device.tab
  tab.click("Your Own Valley")
  link = shared(tab)
  device.press_in_tray("Ice")
  device.move(middle(3, 5))
  device.release()
  device.click(middle(3, 6))
  expect changes_since(tab, link) == [(3, 5, "i")]
  expect tab.attribute("Ice", "aria-pressed") == "false"
  tab.click("Ice")
  device.click(middle(3, 6))
  expect changes_since(tab, link) == [(3, 5, "i"), (3, 6, "i")]
}

test "nor does a drag from the tray that Escape has abandoned" {
  tab = open_own_valley()
  mouse(tab).press_in_tray("Ice")
  tab.press("escape")
  mouse(tab).move(middle(3, 5))
  mouse(tab).release()
  expect tab.attribute("Ice", "aria-pressed") == "false" and tab.is_disabled("Undo")
}

test "a finger's drag is shown without the chorus, and ends it when it's lifted" {
  tab = open_touch_tab()
  play_until(tab, 3)
  finger(tab).press(middle(7, 2))
  finger(tab).move(middle(6, 1))
  expect (home_of(tab, "Freya"), pose(tab, "Juniper")) == (some((6, 1)), "waiting")
  finger(tab).release()
  tab.click("Undo")
  expect tab.count(css(".score")) == 0 and tab.is_visible("Sound the siren")
}

test "one finger can trace a dog and move the slider, and so can a key after a canceled touch" {
  tab = open_touch_tab()
  play_through(tab)
  finger(tab).click(middle(4, 2))
  expect tab.texts(css(".trace li")) == ["Siren", "Juniper 2", "Nova 5"]
  tab.finger_down("Beat", 100.0, 10.0)
  tab.finger_move("Beat", 0.0, 10.0)
  finger(tab).release()
  tab.finger_down("Beat", 100.0, 10.0)
  tab.cancel_touch()
  tab.press_in("Beat", "right")
  expect tab.texts(css(".beat")) == ["Beat 1"]
}

test "a click on the older of two cabins changes nothing" {
  tab = open_tab("/")
  tab.click("Deep Woods")
  mouse(tab).click(middle(6, 2))
  mouse(tab).click(middle(12, 4))
  play_through(tab)
  mouse(tab).click(middle(6, 2))
  expect tally(tab) == "8 of 8 joined in"
  tab.click("Undo")
  expect home_of(tab, "Nova") is none
}

test "a stroke plants woods until they run out, and the tray counts them down" {
  tab = open_tab("/")
  tab.click("Too Soon")
  before = tab.count(css("#board .woods"))
  mouse(tab).press(middle(3, 6))
  expect tab.texts(css(".left")) == ["×1"]
  mouse(tab).move(middle(5, 6))
  mouse(tab).release()
  expect tab.count(css("#board .woods")) == before + 2
  expect tab.texts(css(".left")) == ["×0"] and tab.is_disabled("Woods")
}

test "a right click builds nothing" {
  tab = open_own_valley()
  clear_all(tab)
  tab.click("Freya")
  tab.right_click(css("#board"))
  expect home_of(tab, "Freya") is none
  tab.click(css("#board"))
  expect home_of(tab, "Freya") is not none
}

test "the card doesn't offer a cabin that a click wouldn't build" {
  tab = open_tab("/")
  tab.click("Deep Woods")
  mouse(tab).click(middle(6, 2))
  mouse(tab).click(middle(12, 4))
  tab.click("Clear all")
  expect tab.texts(css(".advice")) == ["Nova has no cabin yet."]
  tab.click("Nova")
  expect tab.texts(css(".advice")) == ["Click on the snow to build Nova a cabin."]
}

test "when Redo uses up the piece that's chosen, the next one is ready to place" {
  tab = open_tab("/")
  tab.click("The Valley Howls Back")
  mouse(tab).click(middle(11, 4))
  for button in ["Undo", "Woods", "Redo"] { tab.click(button) }
  mouse(tab).click(middle(11, 5))
  expect tab.texts(css(".left")) == ["×0", "×0"]
}
