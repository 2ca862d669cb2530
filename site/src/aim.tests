// What a press lands on, where drawings reach over other spots.
import test_tabs { css }
import ./helpers {
  Device, changes_since, has_mark, home_of, middle, open_device, play_through, shared,
}
import ./huskies { Husky }
import ./picture { Point }
import ./speaker { DeafSpeaker, Speaker }

with test_tabs, Speaker = DeafSpeaker {}

const phone = (390, 844)
const desktop = (1366, 768)

fn number_of(device: Device, dog: Str) -> Point { device.part_of("[data-tag={dog}] .figure") }

test "a press on a dog's name or number shows that dog, and one on the spot in front builds there" {
  set_time_limit(120s)
  device = open_device(each(phone, desktop))
  tab = device.tab
  play_through(tab)
  device.click(device.part_of("[data-tag=Nova] .name text"))
  expect tab.texts(css(".trace li")) == ["Siren", "Juniper 2", "Nova 5"]
  device.click(number_of(device, "Aspen"))
  expect tab.texts(css(".dog-card h3")) == ["Aspen"]
  expect tab.count(css(".score")) == 1 and home_of(tab, "Freya") is none
  device.click(middle(3, 3))
  expect home_of(tab, "Freya") == (3, 3)
}

test "a press on each dog's number marks its cabin, and no ground" {
  set_time_limit(120s)
  device = open_device(each(phone, desktop))
  tab = device.tab
  for button in ["Your Own Valley", "Make a puzzle"] { tab.click(button) }
  for husky in Husky.all {
    device.click(number_of(device, husky.label))
    (column, row) = home_of(tab, husky.label) else panic("every dog lives here")
    expect has_mark(tab, column, row)
  }

  expect tab.count(css(".mark")) == 16
}

test "a dog can be picked up or shoveled by its number, and a shaky click there moves nothing" {
  set_time_limit(120s)
  device = open_device(desktop)
  tab = device.tab
  tab.click("Your Own Valley")
  link = shared(tab)
  number = number_of(device, "Maple")
  device.drag(number, Point { ..number, x: number.x + device.pixel() })
  expect home_of(tab, "Maple") == (4, 1) and tab.is_disabled("Undo")
  device.drag(number, middle(3, 5))
  expect changes_since(tab, link) == [(4, 1, "s"), (3, 5, "M")]
  tab.click("Shovel")
  device.click(number_of(device, "Ghost"))
  expect changes_since(tab, link) == [(4, 1, "s"), (3, 5, "M"), (7, 5, "s")]
}
