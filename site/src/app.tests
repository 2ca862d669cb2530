import test_tabs { css, open_tab }
import ./device { middle, mouse }
import ./helpers { play_through, puzzle_link }
import ./speaker { DeafSpeaker }

with test_tabs, Speaker = DeafSpeaker {}

test "the first valley is drawn as its map says" {
  tab = open_tab("/")
  expect tab.count(css(".home")) == 7
  expect tab.attribute(css("[data-dog=Nova]"), "transform") == "translate(298 246)"
  expect tab.count(css(".siren")) == 1
}

test "the page fits a phone, even with sixteen dogs singing" {
  tab = open_tab("/?valley=x{"s".repeat(164)}")
  tab.resize(360, 740)
  tab.click("Your Own Valley")
  play_through(tab)
  expect not tab.overflows_horizontally(css("html"))
}

test "nothing breaks when the page is used at random" {
  set_time_limit(120s)
  tab = open_tab("/")
  tab.click(each("First Light", "Ghost", "Your Own Valley"))
  play_through(tab)
  tab.run_random_steps(40)
}

test "nor in a friend's puzzle, or while one is being made" {
  set_time_limit(120s)
  tab = open_tab(puzzle_link("Thin ice", "2-Niiw", "xisP"))
  if each(false, true) {
    for button in ["Your Own Valley", "Make a puzzle"] { tab.click(button) }
    mouse(tab).click(middle(4, 1))
  }

  tab.run_random_steps(40)
}
