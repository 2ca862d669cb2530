import test_tabs { BrowserTab, css, open_tab }
import ./device { middle, mouse }
import ./helpers { arrows, home_of, play_until }
import ./huskies { facts_about }
import ./speaker { DeafSpeaker, Speaker, held_pitches }

with test_tabs, Speaker = DeafSpeaker {}

fn listed(tab: BrowserTab, label: Str) -> List<Text> { tab.texts(css("[aria-label={label}] li")) }

fn reach_at(tab: BrowserTab, spot: Str) -> List<Text> {
  tab.texts(css("[data-spot='{spot}'] text"))
}

test "the dog who's waiting for a home is introduced" {
  tab = open_tab("/")
  expect tab.texts(css(".dog-card p"))
    == ["Has a warbling voice, and loves to sing A4.", "Click on the snow to build Freya a cabin."]
  expect tab.texts(css(".dog-card dd")) == ["1", "6", "6 beats", "11 beats"]
  tab.click("Behind the Ridge")
  expect tab.texts(css(".dog-card dd")) == ["3", "7", "9 beats", "14 beats"]
}

test "each dog's card has its own numbers" {
  set_time_limit(120s)
  tab = open_tab("/?valley=x{"s".repeat(164)}")
  for husky in Husky.all {
    facts = facts_about(husky)
    tab.click(css(".piece", text: facts.name))
    expect tab.texts(css(".dog-card dd"))
      == ["{facts.threshold}", "{facts.loudness}", "{facts.length} beats", "{facts.rest} beats"]
    introduction = tab.texts(css(".dog-card p"))[0]
    expect introduction.ends_with("loves to sing {facts.pitch}.")
    expect introduction.starts_with("Shy") == (facts.threshold >= 7)
  }
}

test "hovering shows what a cabin there would hear and reach, without building it" {
  tab = open_tab("/")
  mouse(tab).move(middle(5, 2))

  // That's 1 step from Nova, 4 from Juniper and 5 from Aspen.
  expect listed(tab, "Hears") == ["Nova 4/1", "Juniper 2/1", "Siren 1/1"]
  expect listed(tab, "Reaches") == ["Nova 5/1", "Juniper 2/1", "Aspen 1/2"]
  expect (tab.count(css(".links .arrow")), tab.count(css(".links .dotted"))) == (6, 1)
  expect (reach_at(tab, "6-2"), reach_at(tab, "10-2"), reach_at(tab, "11-2")) == (["5"], ["1"], [])
  expect tab.count(css(".proposal")) == 1 and home_of(tab, "Freya") is none
}

test "each link says how many beats its sound takes, and has an arrow from singer to listener" {
  tab = open_tab("/")
  mouse(tab).move(middle(5, 2))
  expect [1, 2, 3].map(
    row => tab.attribute(css("[aria-label=Reaches] li:nth-child({row})"), "data-tip") else ""
  ) == ["Arrives after 1 beat", "Arrives after 4 beats", "Arrives after 5 beats"]
  freya = (5, 2)
  nova = (4, 2)
  juniper = (2, 4)
  aspen = (10, 2)
  siren = (1, 6)
  expect arrows(tab, ".links") == [
    (nova, freya),
    (juniper, freya),
    (siren, freya),
    (freya, nova),
    (freya, juniper),
    (freya, aspen),
  ]
}

test "a dog who's clicked during a chorus doesn't add a howl to it" {
  tab = open_tab("/")
  play_until(tab, 0)
  mouse(tab).click(middle(4, 2))
  expect tab.texts(css(".dog-card h3")) == ["Nova"] and held_pitches() == ["440", "524"]
}

test "the siren's reach stops at a ridge" {
  tab = open_tab("/")
  mouse(tab).move(middle(1, 6))
  expect (reach_at(tab, "3-6"), reach_at(tab, "2-9")) == (["5"], [])
}

test "a dog who's clicked says hello, and stays on the card until the snow is clicked" {
  tab = open_tab("/")
  mouse(tab).click(middle(7, 2))
  mouse(tab).click(middle(4, 2))
  mouse(tab).move(middle(13, 3))
  expect held_pitches() == ["440", "523"] and tab.texts(css(".dog-card h3")) == ["Nova"]
  mouse(tab).click(middle(13, 3))
  expect tab.texts(css(".dog-card h3")) == []
}
