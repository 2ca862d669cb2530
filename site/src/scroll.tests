// The valley's place on the screen, as the page is scrolled and as it changes.
import random
import test_tabs { BoundingBox, BrowserTab, css }
import ./device { Device, middle, open_device, valley_box }
import ./grid { all_spots }
import ./helpers { changes_since, home_of, play_through, scroll, shared }
import ./picture { Point }
import ./speaker { DeafSpeaker, Speaker }

with test_tabs, Speaker = DeafSpeaker {}

test "a stroke that ends a chorus on a scrolled phone changes just the spots along it" {
  set_time_limit(120s)
  device = open_device(each((390, 844), (412, 839), (820, 1106)))
  (tool, row) = each(("Shovel", 9), ("Ice", 10))
  tab = device.tab
  tab.click("Your Own Valley")
  link = shared(tab)
  play_through(tab)
  tab.click(tool)
  scroll(tab, -5000.0)
  scroll(tab, valley_box(tab).y)

  box = valley_box(tab)
  expect box.y < 1.0
  device.press(middle(5, row))
  for column in 6..=9 {
    expect valley_box(tab) == box
    device.move(middle(column, row))
  }

  expect valley_box(tab) == box
  device.release()
  expect valley_box(tab) == box
  if tool == "Shovel" {
    expect changes_since(tab, link) == [(6, 9, "s"), (9, 9, "s")]
  } else {
    expect changes_since(tab, link) == List.filled_by(5, i => (5 + i, 10, Text("i")))
  }

  tab.click("Undo")
  expect shared(tab) == link
}

test "a shaky click that ends a chorus on a scrolled desktop takes just one piece" {
  set_time_limit(120s)
  device = open_device(each((1280, 720), (1366, 768)))
  tab = device.tab
  tab.click("Your Own Valley")
  link = shared(tab)
  play_through(tab)
  tab.click("Shovel")
  tab.click(css("[data-lane=Ghost] button:first-of-type"))
  scroll(tab, 5000.0)

  box = valley_box(tab)
  ice = middle(6, 7)
  device.press(ice)
  device.move(Point { ..ice, x: ice.x + device.pixel() })
  device.release()
  expect valley_box(tab) == box
  expect changes_since(tab, link) == [(6, 7, "s")]
}

// The middles of the spots that are in the window.
fn spots_in_sight(device: Device, window_height: Int) -> List<Point> {
  (top, pixel) = (valley_box(device.tab).y, device.pixel())
  all_spots
    .map(spot => middle(spot.column, spot.row))
    .filter(at => 2.0 < top + at.y / pixel < F64(window_height) - 2.0)
}

test "nothing that a pointer does in the valley, or from the tray, moves the valley" {
  set_time_limit(120s)
  size = each((390, 844), (820, 1106), (932, 430), (1280, 720), (1366, 650))
  var rng = random.new(size.0)
  device = open_device(size)
  tab = device.tab
  tab.click("Your Own Valley")
  for button in ["Shovel", "Ice", "Nova", "Woods", "Make a puzzle"] {
    play_through(tab)
    tab.click(button)
    if rng.below(2) == 0 { tab.click(css("[data-lane=Juniper] button:first-of-type")) }

    // The page goes as far down as it can with the valley's last rows in sight.
    scroll(tab, -5000.0)
    scroll(tab, valley_box(tab).y + valley_box(tab).height * 0.6)
    box = valley_box(tab)
    spots = spots_in_sight(device, size.1)
    if button == "Woods" {
      device.press_in_tray("Bruno")
    } else {
      device.press(spots[rng.below(spots.size)])
    }

    for _ in 0..3 {
      expect valley_box(tab) == box
      device.move(spots[rng.below(spots.size)])
    }

    expect valley_box(tab) == box
    device.release()
    expect valley_box(tab) == box
  }
}

test "the room that held the valley still goes as the page is scrolled back, or for another valley" {
  set_time_limit(120s)
  device = open_device((390, 844))
  tab = device.tab
  tab.click("Your Own Valley")
  play_through(tab)
  tab.click("Shovel")
  scroll(tab, 5000.0)
  device.press(middle(3, 9))
  device.release()
  expect spare_room(tab) > 100.0
  if each(true, false) { scroll(tab, -5000.0) } else { tab.fire_event("First Light", "click") }
  expect spare_room(tab) == 16.0
}

fn spare_room(tab: BrowserTab) -> F64 {
  (page, main) = (tab.bounding_box(css(".page")), tab.bounding_box(css("main")))
  page.y + page.height - (main.y + main.height)
}

// Swipes up or down the screen with one finger, this far from its left edge.
fn swipe(tab: BrowserTab, x: F64, from: F64, to: F64) {
  top = tab.bounding_box(css("body")).y
  tab.finger_down(css("body"), x, from - top)
  tab.finger_move(css("body"), x, to - top)
  tab.finger_up()
}

fn is_in_window(box: BoundingBox, height: Int) -> Bool {
  box.y >= 0.0 and box.y + box.height <= F64(height)
}

// Swipes a few times at most, each by half of the window.
fn swipes_to(tab: BrowserTab, target: Str, x: F64, height: Int) -> Bool {
  (upper, lower) = (F64(height) * 0.25, F64(height) * 0.75)
  for _ in 0..8 {
    box = tab.bounding_box(target)
    if is_in_window(box, height) { return true }
    if box.y < 0.0 { swipe(tab, x, upper, lower) } else { swipe(tab, x, lower, upper) }
  }

  false
}

test "on a sideways phone the valley fits, and swipes beside it scroll and build nothing" {
  set_time_limit(120s)
  size = each((844, 390), (740, 360), (667, 375))
  device = open_device(size)
  tab = device.tab
  tab.click("Your Own Valley")
  scroll(tab, -5000.0)
  scroll(tab, valley_box(tab).y - 1.0)
  expect is_in_window(valley_box(tab), size.1)
  for target in [css(".tray"), "Sound the siren", css("nav")] {
    expect swipes_to(tab, target, 22.0, size.1)
  }

  expect tab.is_disabled("Undo")
  scroll(tab, valley_box(tab).y)
  device.press(middle(4, 1))
  device.move(middle(5, 1))
  device.release()
  expect home_of(tab, "Maple") == (5, 1)
}

// Whether a fingertip fits somewhere in the window, clear of all that a swipe would drag.
fn has_room_to_swipe(window: BoundingBox, draggable: [BoundingBox]) -> Bool {
  for down in 0..=((window.height - 44.0).to_int() else panic("a window has a height")) by 4 {
    for x in [0.0, window.width - 44.0] {
      tip = BoundingBox { x, y: window.y + F64(down), width: 44.0, height: 44.0 }
      if not draggable.any(box => box.overlaps(tip)) { return true }
    }
  }

  false
}

test "on any touch screen, however it's scrolled, one finger has somewhere to swipe" {
  set_time_limit(120s)
  tab = open_device((390, 844)).tab
  tab.click(each("First Light", "Your Own Valley"))
  var rng = random.new(2)
  var sizes: List<(Int, Int)> = [(320, 454), (360, 360), (568, 280), (860, 580), (932, 330)]
  for _ in 0..40 { sizes.push((320 + rng.below(800), 280 + rng.below(500))) }
  for (across, down) in sizes {
    tab.resize(across, down)
    (width, height) = (F64(across), F64(down))
    valley = valley_box(tab)
    draggable = tab.bounding_boxes(css("#board, button.piece"))
    for scrolled in -50..400 by 10 {
      window = BoundingBox { x: 0.0, y: valley.y + F64(scrolled), width, height }
      expect has_room_to_swipe(window, draggable)
    }

    if width > height {
      expect valley.height <= height and width - valley.width >= 88.0
    }
  }
}

test "an upright phone's valley is as wide as its screen, and a desktop's as its window allows" {
  (size, width) = each(
    ((320, 454), 320.0),
    ((390, 844), 390.0),
    ((820, 1106), 820.0),
    ((1280, 720), 788.0),
    ((1366, 768), 859.0),
    ((1280, 500), 544.0),
  )
  expect valley_box(open_device(size).tab).width.round() == width
}
