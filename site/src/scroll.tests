// The valley's place on the screen, as the page is scrolled and as it changes.
import test_tabs { css }
import ./helpers { changes_since, middle, open_device, play_through, scroll, shared, valley_box }
import ./picture { Point }
import ./speaker { DeafSpeaker, Speaker }

with test_tabs, Speaker = DeafSpeaker {}

test "a stroke that ends a chorus on a scrolled phone changes just the spots along it" {
  set_time_limit(120s)
  phone = open_device(each((390, 844), (412, 839), (820, 1106)))
  (tool, row) = each(("Shovel", 9), ("Ice", 10))
  tab = phone.tab
  tab.click("Your Own Valley")
  link = shared(tab)
  play_through(tab)
  tab.click(tool)
  scroll(tab, -5000.0)
  scroll(tab, valley_box(tab).y)

  place = valley_box(tab)
  expect place.y < 1.0
  phone.press(middle(5, row))
  for column in 6..=9 {
    expect valley_box(tab) == place
    phone.move(middle(column, row))
  }

  expect valley_box(tab) == place
  phone.release()
  expect valley_box(tab) == place
  if tool == "Shovel" {
    expect changes_since(tab, link) == [(6, 9, "s"), (9, 9, "s")]
  } else {
    expect changes_since(tab, link) == List.filled_by(5, i => (5 + i, 10, Text("i")))
  }

  tab.click("Undo")
  expect shared(tab) == link
}

test "a shaky click that ends a chorus on a scrolled desktop takes just one piece" {
  set_time_limit(120s)
  desktop = open_device(each((1280, 720), (1366, 768)))
  tab = desktop.tab
  tab.click("Your Own Valley")
  link = shared(tab)
  play_through(tab)
  tab.click("Shovel")
  tab.click(css("[data-lane=Ghost] button:first-of-type"))
  scroll(tab, 5000.0)

  place = valley_box(tab)
  ice = middle(6, 7)
  desktop.press(ice)
  desktop.move(Point { ..ice, x: ice.x + desktop.pixel() })
  desktop.release()
  expect valley_box(tab) == place
  expect changes_since(tab, link) == [(6, 7, "s")]
}
