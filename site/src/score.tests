import test_tabs { BrowserTab, css, open_tab, wait }
import ./device { middle, mouse }
import ./helpers { arrows, open_own_valley, open_row, play_through, play_until, pose, tally }
import ./speaker { DeafSpeaker, Speaker }

with test_tabs, Speaker = DeafSpeaker {}

fn won_first_light() -> BrowserTab {
  tab = open_tab("/")
  mouse(tab).click(middle(7, 2))
  play_through(tab)
  tab
}

test "the score lists the dogs from high to low, and draws each howl to scale" {
  tab = open_tab("/")
  play_through(tab)
  expect tab.texts(css(".lane > span"))
    == ["Pip F5", "Nova C5", "Aspen A4", "Sitka G4", "Juniper D4", "Maple C4", "Tundra F3"]

  // The chorus lasts 11 beats, and Juniper sings from 2 until 10.
  track = tab.bounding_box(css("[data-lane=Juniper] .track"))
  bar = tab.bounding_box("Juniper's howl on beat 2")
  expect (
    ((bar.x - track.x) * 11.0 / track.width).round(),
    (bar.width * 11.0 / track.width).round(),
  ) == (2.0, 8.0)
  expect tab.count(css(".track button")) == 2

  // Her rest fills the one beat that's left.
  rest = tab.bounding_box(css("[data-lane=Juniper] i"))
  expect (rest.width * 11.0 / track.width).round() == 1.0
}

test "a dog who's clicked is traced back to the siren" {
  tab = won_first_light()
  mouse(tab).click(middle(10, 2))
  expect tab.texts(css(".trace li")) == ["Siren", "Juniper 2", "Nova 5", "Freya 8", "Aspen 11"]
  expect tab.texts(css(".trace p")) == ["Joined on beat 11, hearing 3 from Freya."]
  expect tab.count(css(".trace-arrows .arrow")) == 4 and tab.count(css(".on-trace")) == 4
  expect tab.attribute(css(".trace-arrows .arrow:last-of-type"), "transform")
      ?.starts_with("translate(112 438)")
    == true
  expect arrows(tab, ".trace-arrows")
    == [((7, 2), (10, 2)), ((4, 2), (7, 2)), ((2, 4), (4, 2)), ((1, 6), (2, 4))]
}

test "a trace follows the louder of two voices, though the other began first" {
  tab = open_row("xMssWT")
  play_through(tab)
  tab.click("Willow's howl on beat 6")
  expect tab.texts(css(".trace p")) == ["Joined on beat 6, hearing 3 from Maple and 6 from Tundra."]
  expect tab.texts(css(".trace li")) == ["Siren", "Tundra 5", "Willow 6"]
}

test "a trace never shows a howl that's still to come" {
  tab = won_first_light()
  tab.click("Sitka's howl on beat 34")
  tab.type("Beat", "33")
  expect tab.texts(css(".trace li")).last() == "Sitka 17"
  tab.type("Beat", "16")
  expect tab.count(css(".trace")) == 0
}

// Nova and Freya answer each other across the lake until dinner.
test "each dog has one arrow, from whatever first set it off" {
  tab = open_row("xNiiiiiiF")
  play_through(tab)
  expect tab.count(css(".track button")) > 2
  expect arrows(tab, ".beginnings") == [((0, 4), (1, 4)), ((0, 4), (8, 4))]
}

test "the score draws a rest for its full count" {
  tab = won_first_light()
  bar = tab.bounding_box("Juniper's howl on beat 2")
  rest = tab.bounding_boxes(css("[data-lane=Juniper] i"))[0]

  // Her howl is 8 beats long.
  beat_width = bar.width / 8.0
  expect (((rest.x - bar.x) / beat_width).round(), (rest.width / beat_width).round()) == (8.0, 12.0)
}

test "a second howl is traced through the echo across the lake" {
  tab = won_first_light()
  tab.click("Sitka's howl on beat 34")
  expect tab.texts(css(".trace li"))[6..] == ["Sitka 17", "Tundra 23", "Sitka 34"]
}

test "a shy dog's howl names every voice that it took" {
  tab = open_tab("/")
  tab.click("The Shy Ones")
  mouse(tab).click(middle(7, 1))
  play_through(tab)
  tab.click("Willow's howl on beat 10")
  expect tab.texts(css(".trace p")) == ["Joined on beat 10, hearing 3 from Maple and 4 from Aspen."]
}

test "a long list of voices has commas, and one and" {
  tab = open_own_valley()
  play_through(tab)
  tab.click("Ghost's howl on beat 74")
  expect tab.texts(css(".trace p")) == [
    "Joined on beat 74, hearing 5 from Kodiak, 3 from Tundra, 5 from Willow, 4 from Hazel, "
      + "2 from Yuki and 4 from Sitka.",
  ]
}

test "however many voices a howl took, they read as a list" {
  set_time_limit(120s)
  tab = open_own_valley()
  play_through(tab)
  var sizes = Set<Int>()
  for husky in Husky.all {
    tab.click(css("[data-lane={husky.label}] button:last-of-type"))
    words = tab.texts(css(".trace p"))[0].words().list()[5..]
    voices = words.count(word => word == "from")
    expect words.count(word => word.ends_with(",")) == max(voices - 2, 0)
    expect words.count(word => word == "and") == min(voices - 1, 1)
    sizes.add(voices)
  }

  expect [1, 2, 3, 4].all(size => sizes.has(size))
}

test "the slider stops the chorus, and shows the valley as it was" {
  tab = open_tab("/")
  mouse(tab).click(middle(7, 2))
  play_until(tab, 20)
  tab.type("Beat", "9")
  wait(5s)
  expect tally(tab) == "3 of 8 joined in" and tab.texts(css(".beat")) == ["Beat 9"]
  expect (pose(tab, "Freya"), pose(tab, "Aspen")) == ("howling", "waiting")
  expect tab.count(css(".track button")) == 3 and tab.count(css(".beginnings .arrow")) == 3
  expect arrows(tab, ".beginnings") == [((1, 6), (2, 4)), ((2, 4), (4, 2)), ((4, 2), (7, 2))]
  expect tab.count(css(".home .lit")) == 3
}

test "a trace goes when its chorus does" {
  tab = won_first_light()
  tab.click("Sitka's howl on beat 34")
  expect tab.count(css(".trace")) == 1
  tab.click("Undo")
  expect tab.count(css(".trace")) == 0 and tab.count(css(".score")) == 0
}
