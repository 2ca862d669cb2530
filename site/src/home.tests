import random
import test_tabs { BrowserTab, css, open_tab }
import ./helpers { open_row, play_through }
import ./speaker { DeafSpeaker, Speaker }

with test_tabs, Speaker = DeafSpeaker {}

test "a dog's number isn't covered by the name of the dog next door" {
  tab = open_row("xsJK")
  number = tab.bounding_box(css("[data-tag=Juniper] .figure"))
  expect not number.overlaps(tab.bounding_box(css("[data-tag=Kodiak]")))
}

test "a dog's name is shown where there's room for it" {
  tab = open_row("xsJKsTssPsssssO")
  expect tab.texts(css(".tag .name")) == ["Tundra", "Pip", "Otto"]
  tab.resize(360, 800)
  expect tab.texts(css(".tag .name")) == ["Pip"]
}

fn expect_numbers_in_sight(tab: BrowserTab) {
  board = tab.bounding_box(css("#board"))
  tags = tab.bounding_boxes(css(".tag"))
  numbers = tab.bounding_boxes(css(".tag .figure"))
  expect numbers.size == 16
  for number in numbers {
    expect tags.count(tag => tag.overlaps(number)) == 1
    expect board.x <= number.x and number.x + number.width <= board.x + board.width
  }
}

// The dogs are crowded into the last three rows, where a ridge keeps the siren from them. So they
// stay silent, and their numbers grow to the width of "0/13".
test "every dog's number can be seen, wherever the cabins are and on any screen" {
  set_time_limit(120s)
  var rng = random.new(each(0..6))
  var letters = Husky.all.map(husky => Text(husky.label[..1])) + List.filled(29, Text("s"))
  rng.shuffle(edit letters)
  tab = open_tab("/?valley=x{"r".repeat(119)}{letters.join("")}")
  for _ in 0..2 {
    for width in [1280, 360] {
      tab.resize(width, 800)
      expect_numbers_in_sight(tab)
    }

    play_through(tab)
  }
}

test "each number is printed over the cursor just where it is on its tag" {
  tab = open_row("xsJKsTssPsssssG")
  play_through(tab)
  tab.resize(each(1280, 360), 800)
  tab.press_in(css("#board"), "up")
  (over, under) = (css(".cursor ~ * .figure"), css(".tag .figure"))
  expect tab.texts(over) == tab.texts(under)
  expect tab.bounding_boxes(over) == tab.bounding_boxes(under)
}
