import test_tabs { css, open_tab, wait }
import ./helpers { play_through, play_until, pose, tag, tally }
import ./speaker { DeafSpeaker, Speaker }

with test_tabs, Speaker = DeafSpeaker {}

// In the first valley, Juniper is 2 steps from the siren, and Nova is 3 steps from her.
test "dogs start, howl and rest on their beats" {
  tab = open_tab("/")
  play_until(tab, 1)
  expect (pose(tab, "Juniper"), tally(tab)) == ("waiting", "0 of 8 joined in")
  wait(400ms)
  expect (pose(tab, "Juniper"), pose(tab, "Nova")) == ("howling", "waiting")
  wait(400ms * 3)
  expect (pose(tab, "Nova"), tally(tab)) == ("howling", "2 of 8 joined in")
  expect tab.count(css(".waves path")) > 0
  wait(400ms * 5)
  expect (pose(tab, "Juniper"), pose(tab, "Nova")) == ("resting", "howling")
  wait(400ms)
  expect tab.is_visible("Sound the siren") and tab.count(css(".waves path")) == 0
}

test "skipping shows the end, and the siren can be sounded again" {
  tab = open_tab("/")
  expect tag(tab, "Aspen") == "2"
  play_through(tab)
  expect tally(tab) == "2 of 8 joined in"
  expect (tag(tab, "Aspen"), tag(tab, "Nova")) == ("0/2", "1")
  play_until(tab, 0)
  expect tally(tab) == "0 of 8 joined in"
}
