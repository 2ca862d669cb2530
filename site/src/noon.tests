import test_tabs { BrowserTab, css, open_tab, wait }
import ./helpers { open_own_valley, open_row, play_through, play_until, pose, tag, tally }
import ./speaker { DeafSpeaker, Speaker }

with test_tabs, Speaker = DeafSpeaker {}

// In the first valley, Juniper is 2 steps from the siren, and Nova is 3 steps from her.
test "dogs start, howl and rest on their beats" {
  tab = open_tab("/")
  play_until(tab, 1)
  expect (pose(tab, "Juniper"), tally(tab)) == ("waiting", "0 of 8 joined in")
  wait(400ms)
  expect (pose(tab, "Juniper"), pose(tab, "Nova")) == ("howling", "waiting")
  wait(400ms * 3)
  expect (pose(tab, "Nova"), tally(tab)) == ("howling", "2 of 8 joined in")
  expect tab.count(css(".waves path")) > 0
  wait(400ms * 5)
  expect (pose(tab, "Juniper"), pose(tab, "Nova")) == ("resting", "howling")
  wait(400ms)
  expect tab.is_visible("Sound the siren") and tab.count(css(".waves path")) == 0
}

test "skipping shows the end, and the siren can be sounded again" {
  tab = open_tab("/")
  expect tag(tab, "Aspen") == "2"
  play_through(tab)
  expect tally(tab) == "2 of 8 joined in"
  expect (tag(tab, "Aspen"), tag(tab, "Nova")) == ("0/2", "1")
  play_until(tab, 0)
  expect tally(tab) == "0 of 8 joined in"
}

// Pip's 3 reaches Willow on beats 6 to 8, Cricket's 3 on beats 9 to 11, and Otto's 4 from beat 12.
// The most is from beat 15, when Sitka's 2 arrives beside Otto's.
test "a waiting dog's tag shows what it hears now, and at the end the most that it heard" {
  tab = open_tab("/")
  tab.click("Too Soon")
  play_until(tab, 5)
  expect tag(tab, "Willow") == "7"
  wait(400ms)
  expect tag(tab, "Willow") == "3/7"
  tab.click("Skip to the end")
  expect tag(tab, "Willow") == "6/7"
  expect tab.count(css(".home .lit")) == 7 and tab.count(css("[data-dog=Willow] .lit")) == 0
}

// The siren gets to Willow's spot until beat 13, but she ignores it.
test "a silent dog's last figure is on its tag while the sound is arriving" {
  tab = open_row("xPiiiiiiW")
  play_through(tab)
  expect tab.texts(css(".beat")) == ["Beat 11"] and tag(tab, "Willow") == "4/7"
  expect not tab.is_visible("Dinner time: no new howls.")
  expect tags_on(tab, "Willow", [7, 8, 9, 10]) == ["7", "4/7", "4/7", "4/7"]
}

fn tags_on(tab: BrowserTab, dog: Str, beats: [Int]) -> List<Text> {
  var tags = List<Text>()
  for beat in beats {
    tab.type("Beat", "{beat}")
    tags.push(tag(tab, dog))
  }

  tags
}

test "a chorus goes on until its sound has crossed the lake, whether it's played or skipped" {
  tab = open_tab("/")
  tab.click("The Long Lake")
  if each(true, false) {
    play_through(tab)
  } else {
    play_until(tab, 29)
    expect tab.is_visible("Skip to the end")
    wait(400ms)
  }

  expect tab.texts(css(".beat")) == ["Beat 30"] and tab.is_visible("Sound the siren")
  expect tab.attribute("Beat", "max") == "30"
  expect (tag(tab, "Otto"), tag(tab, "Kodiak")) == ("2/3", "0/4")
  expect tab.count(css(".track button")) == 1 and tab.is_visible("Bruno's howl on beat 12")
  expect tags_on(tab, "Otto", List.filled_by(10, i => 20 + i))
    == [Text("3")] + List.filled(9, Text("2/3"))
}

test "from beat 96 the page says that it's dinner time, and tags show only thresholds" {
  dinner = "Dinner time: no new howls."
  tab = open_own_valley()
  play_through(tab)
  expect tab.texts(css(".beat")) == ["Beat 104"]
  tab.type("Beat", "99")
  expect (tag(tab, "Ghost"), tag(tab, "Juniper"), tag(tab, "Aspen")) == ("13", "1", "2")
  for beat in [95, 96, 99, 104, 95] {
    tab.type("Beat", "{beat}")
    expect tab.is_visible(dinner) == (beat >= 96)
  }
}

// Nova and Freya answer each other until dinner, and Ghost hears 3 and 5 from them.
test "a silent dog's tag is plain after dinner, until the final beat" {
  tab = open_row("xNiiiiiiFG")
  play_through(tab)
  expect tab.value("Beat") == "99"
  expect tags_on(tab, "Ghost", [95, 96, 98, 99]) == ["8/13", "13", "13", "8/13"]
}

test "a shy dog's tag leaves the siren out, and a resting dog's shows nothing that it hears" {
  tab = open_row("xWsPsT")
  play_through(tab)
  tab.type("Beat", "2")
  expect tag(tab, "Willow") == "7"

  // Pip rests from beat 6, and Tundra's howl reaches him from beat 7.
  tab.type("Beat", "7")
  expect (pose(tab, "Pip"), tag(tab, "Pip"), tag(tab, "Willow")) == ("resting", "1", "3/7")
}

test "the rings on a paused beat are as far out as the sound has got" {
  tab = open_tab("/")
  play_through(tab)
  tab.type("Beat", "1")

  // Only the siren has been heard, one step out, which is a radius of 58.
  expect tab.count(css(".waves path")) == 1
  expect tab.attribute(css(".waves > g"), "transform")?.starts_with("translate(112 438)") == true
  expect tab.attribute(css(".waves path"), "d")?.split_text("A58 58").list().size == 7
}
