// What a press lands on, where drawings reach over other spots.
import random
import test_tabs { BoundingBox, BrowserTab, css, open_tab }
import ./device { desktop, middle, mouse, open_device, phone, valley_box }
import ./helpers {
  changes_since, has_mark, home_of, play_through, shared, siren_of, supplies_of, tag,
}
import ./huskies { Husky }
import ./picture { Point }
import ./speaker { DeafSpeaker, Speaker }

with test_tabs, Speaker = DeafSpeaker {}

test "a press on a dog's name or number shows that dog, and one on the spot in front builds there" {
  set_time_limit(120s)
  device = open_device(each(phone, desktop))
  tab = device.tab
  play_through(tab)
  device.click(device.part_of("[data-tag=Nova] .name text"))
  expect tab.texts(css(".trace li")) == ["Siren", "Juniper 2", "Nova 5"]
  device.click(device.number_of("Aspen"))
  expect tab.texts(css(".dog-card h3")) == ["Aspen"]
  expect tab.count(css(".score")) == 1 and home_of(tab, "Freya") is none
  device.click(middle(3, 3))
  expect home_of(tab, "Freya") == (3, 3)
}

test "a press on each dog's number marks its cabin, and no ground" {
  set_time_limit(120s)
  device = open_device(each(phone, desktop))
  tab = device.tab
  for button in ["Your Own Valley", "Make a puzzle"] { tab.click(button) }
  for husky in Husky.all {
    device.click(device.number_of(husky.label))
    (column, row) = home_of(tab, husky.label) else panic("every dog lives here")
    expect has_mark(tab, column, row)
  }

  expect tab.count(css(".mark")) == 16
}

test "a dog can be picked up or shoveled by its number, and a shaky click there moves nothing" {
  set_time_limit(120s)
  device = open_device(desktop)
  tab = device.tab
  tab.click("Your Own Valley")
  link = shared(tab)
  number = device.number_of("Maple")
  device.drag(number, Point { ..number, x: number.x + device.pixel() })
  expect home_of(tab, "Maple") == (4, 1) and tab.is_disabled("Undo")
  device.drag(number, middle(3, 5))
  expect changes_since(tab, link) == [(4, 1, "s"), (3, 5, "M")]
  tab.click("Shovel")
  device.click(device.number_of("Ghost"))
  expect changes_since(tab, link) == [(4, 1, "s"), (3, 5, "M"), (7, 5, "s")]
}

// What the page tells a screen reader that the pointer is on.
fn pointed_at(tab: BrowserTab) -> Text { tab.texts(css(".stage [aria-live]")).join("") }

// The dogs are crowded into three rows, where they stay silent and their numbers grow wide.
test "all of a tag counts as its dog, and the middle of every spot as that spot" {
  set_time_limit(120s)
  width = each(320, 601, 1366)
  var rng = random.new(width)
  var letters = Husky.all.map(husky => Text(husky.label[..1])) + List.filled(29, Text("s"))
  rng.shuffle(edit letters)
  tab = open_tab("/?valley=x{"r".repeat(104)}{letters.join("")}{"s".repeat(15)}")
  tab.resize(width, 900)
  play_through(tab)
  for row in 7..=10 {
    for column in 0..15 {
      mouse(tab).move(middle(column, row))
      expect pointed_at(tab).ends_with("row {row + 1}, column {column + 1}")
    }
  }

  valley = valley_box(tab)
  pixel = picture.width / valley.width
  tags = tab.bounding_boxes(css(".tag"))
  dogs = letters.filter_map(letter => Husky.all.first_where(dog => dog.label.starts_with(letter)))
  for tag in tags {
    for (across, down) in [(0.1, 0.5), (0.9, 0.5), (0.5, 0.15), (0.5, 0.85)] {
      tip = BoundingBox {
        x: tag.x + tag.width * across,
        y: tag.y + tag.height * down,
        width: 0.01,
        height: 0.01,
      }

      on_top = tags.find_last_where(other => other.overlaps(tip)) else panic("it's on a tag")
      mouse(tab).move(Point { x: (tip.x - valley.x) * pixel, y: (tip.y - valley.y) * pixel })
      expect pointed_at(tab).starts_with(dogs[on_top].label)
    }
  }
}

// Ghost is at (7, 4), with ice on every other spot but the siren's.
const lake = "/?valley=x{"i".repeat(66)}G{"i".repeat(97)}"

test "a stroke that began on a tag takes its dog, and then just the ground that it goes over" {
  set_time_limit(120s)
  device = open_device(each(phone, desktop), lake)
  device.tab.click("Shovel")
  for (column, way) in [(12, 1), (2, -1)] {
    device.drag(device.part_of(".tag", 0.5, 0.8), middle(column, 5))
    taken = changes_since(device.tab, lake)
    expect taken.filter(change => change.1 != 5) == [(7, 4, "s")]
    for step in 0..4 { expect taken.has((column - way * step, 5, "s")) }
    device.tab.click("Undo")
  }
}

// Ridges keep the siren from Juniper, at (7, 4), so her tag grows wide. All the rest is ice.
const silent_lake = "/?valley=xr{"i".repeat(13)}r{"i".repeat(51)}J{"i".repeat(97)}"

test "a stroke that leaves a wide tag takes nothing between the dog and the tag's edge" {
  set_time_limit(120s)
  touch = open_device(phone, silent_lake)
  tab = touch.tab
  play_through(tab)
  expect tag(tab, "Juniper") == "0/1"
  tab.click("Shovel")

  // A test's finger always slides in several small moves, so only the mouse gets there in just one.
  (device, moves) = (each(touch, mouse(tab)), each(1, 12))
  (from, to) = (device.part_of(".tag"), middle(12, 5))
  device.press(from)
  for move in 1..=moves {
    share = F64(move) / F64(moves)
    device.move(Point { x: from.x + (to.x - from.x) * share, y: from.y + (to.y - from.y) * share })
  }

  device.release()
  expect changes_since(tab, silent_lake)
    == [(7, 4, "s"), (8, 5, "s"), (9, 5, "s"), (10, 5, "s"), (11, 5, "s"), (12, 5, "s")]
}

test "a drag that began elsewhere, or has left its tag, goes by the spot under the pointer" {
  set_time_limit(120s)
  device = open_device(each(phone, desktop), lake)
  tab = device.tab

  // This is on Ghost's tag, over (7, 5).
  over_ice = device.part_of(".tag", 0.8, 0.8)
  tab.click("Shovel")
  device.drag(middle(8, 5), over_ice)
  expect changes_since(tab, lake) == [(7, 5, "s"), (8, 5, "s")]

  tab.click("Shovel")
  device.press_in_tray("Nova")
  device.move(over_ice)
  device.release()
  expect home_of(tab, "Nova") == (7, 5)

  tab.click("Undo")
  device.press(over_ice)
  device.move(middle(8, 5))
  device.move(over_ice)
  device.release()
  expect home_of(tab, "Ghost") == (7, 5)
}

test "the siren can be dragged by either horn, even with ice in hand" {
  set_time_limit(120s)
  device = open_device(each(phone, desktop))
  tab = device.tab
  tab.click("Your Own Valley")
  link = shared(tab)
  tab.click("Ice")
  for across in [0.1, 0.9] {
    device.drag(device.horn(across), middle(3, 5))
    expect changes_since(tab, link) == [(0, 5, "s"), (3, 5, "x")]
    tab.click("Undo")
    expect shared(tab) == link and tab.is_disabled("Undo")
  }
}

test "a press or a drag on the horns of a puzzle's siren does nothing" {
  set_time_limit(120s)
  device = open_device(each(phone, desktop))
  for across in [0.1, 0.9] {
    device.click(device.horn(across))
    device.drag(device.horn(across), middle(3, 5))
    expect siren_of(device.tab) == (1, 6) and home_of(device.tab, "Freya") is none
    expect device.tab.is_disabled("Undo")
  }
}

// The siren is at (7, 4), and this dog is behind its left horn, at (6, 3).
fn siren_behind(dog: Str) -> Text {
  "/?valley={"s".repeat(51)}{dog}{"s".repeat(15)}x{"s".repeat(97)}"
}

test "all of the siren's head counts as the siren, so a shaky click on it moves nothing" {
  set_time_limit(120s)
  device = open_device(each(phone, desktop), siren_behind("s"))
  tab = device.tab
  tab.click("Ice")
  var rng = random.new(5)
  for _ in 0..8 {
    at = device.part_of("#siren .horns", 0.1 + 0.75 * rng.float(), 0.1 + 0.8 * rng.float())
    device.press(at)
    device.move(Point { ..at, x: at.x + device.pixel() })
    expect pointed_at(tab) == "The siren, row 5, column 8"
    device.release()
  }

  expect tab.is_disabled("Undo")
  for (column, row) in [(6, 3), (7, 3)] { device.click(middle(column, row)) }
  expect changes_since(tab, siren_behind("s")) == [(6, 3, "i"), (7, 3, "i")]
}

test "neither the shovel nor a mark reaches the ice behind the siren's horns" {
  set_time_limit(120s)
  link = "/?valley={"s".repeat(51)}ii{"s".repeat(14)}x{"s".repeat(97)}"
  device = open_device(desktop, link)
  tab = device.tab
  for button in ["Shovel", "Make a puzzle"] {
    tab.click(button)
    for across in [0.1, 0.9] {
      device.click(device.horn(across))
      expect tab.count(css(".mark")) == 0 and shared(tab) == link
    }
  }

  device.click(middle(7, 3))
  expect supplies_of(tab) == "×1 ×0 ×0" and has_mark(tab, 7, 3)
}

test "a tag or a dog that's drawn over the siren's head takes the press, but its glow doesn't" {
  tab = open_tab(siren_behind("B"))
  siren = middle(7, 4)
  for (x, y, name) in [
    (-12.0, -25.0, "Bruno"), (-16.0, -39.0, "Bruno"), (2.0, -36.0, "The siren"),
  ] {
    mouse(tab).move(Point { x: siren.x + x, y: siren.y + y })
    expect pointed_at(tab).starts_with(name)
  }
}
