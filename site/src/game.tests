import test_tabs { css, open_tab, wait }
import ./device { middle, mouse }
import ./helpers { clear_all, home_of, open_own_valley, play_through, play_until, tally, verdict }
import ./speaker { DeafSpeaker, Speaker }

with test_tabs, Speaker = DeafSpeaker {}

test "every puzzle can be won on the page, and leads to the next" {
  set_time_limit(120s)
  tab = open_tab("/")
  for i, puzzle in levels.puzzles {
    expect tab.texts(css("h2")) == [puzzle.title]
    for (piece, spot) in levels.solution(puzzle.id) {
      if tab.attribute(piece.label(), "aria-pressed") != "true" { tab.click(piece.label()) }
      mouse(tab).click(middle(spot.column, spot.row))
    }

    play_through(tab)
    deed = if puzzle.id == "howls-back" { "sang twice" } else { "joined in" }
    expect verdict(tab) == "The valley howls back! Every dog {deed}."
    tab.click("Next valley")
    expect tab.is_visible("{puzzle.title}, won")
    expect tab.count(css("nav .won")) == i + 1
  }

  expect tab.texts(css("h2")) == ["Your Own Valley"]
}

test "the prize comes on the beat when the last dog joins, and is kept" {
  set_time_limit(120s)
  tab = open_tab("/")
  mouse(tab).click(middle(7, 2))
  play_until(tab, 26)
  expect (tally(tab), verdict(tab)) == ("7 of 8 joined in", "")
  expect not tab.is_visible("First Light, won")
  wait(400ms)
  expect verdict(tab).contains("Every dog joined in.")
  tab.reload()
  expect tab.is_visible("First Light, won") and home_of(tab, "Freya") == (7, 2)
}

test "a chorus that falls short says who was left out" {
  tab = open_tab("/")
  play_through(tab)
  expect verdict(tab) == "Freya had no cabin. Aspen, Maple and 3 others stayed silent."
  tab.click("Too Soon")
  expect verdict(tab) == ""
  play_through(tab)
  expect (tally(tab), verdict(tab)) == ("7 of 8 joined in", "Willow stayed silent.")
  tab.click("The Valley Howls Back")
  play_through(tab)
  expect tally(tab) == "6 of 9 sang twice"
  expect verdict(tab) == "Tundra, Bruno and Otto sang only once."
}

test "a puzzle isn't won while a newcomer is in the tray, though every housed dog sings" {
  tab = open_tab("/")
  tab.click("Ghost")
  mouse(tab).click(middle(6, 9))
  tab.click("Nova")
  mouse(tab).click(middle(6, 1))
  expect (home_of(tab, "Tundra"), home_of(tab, "Nova")) == (some((6, 9)), some((6, 1)))
  play_through(tab)
  expect (tally(tab), verdict(tab)) == ("9 of 10 joined in", "Otto had no cabin.")
  expect tab.count(css("nav .won")) == 0 and not tab.is_visible("Next valley")
}

test "in an open valley just the dogs who live there count, and no prize is kept" {
  tab = open_own_valley()
  clear_all(tab)
  tab.click("Pip")
  mouse(tab).click(middle(1, 5))
  play_through(tab)
  expect tally(tab) == "1 of 1 joined in"
  expect verdict(tab) == "The valley howls back! Every dog joined in."
  expect tab.count(css("nav .won")) == 0
}

test "leaving a valley stops its chorus, keeps its pieces and wins nothing" {
  tab = open_tab("/")
  mouse(tab).click(middle(7, 2))
  play_until(tab, 3)
  tab.click("Deep Woods")
  wait(1m)
  expect tally(tab) == "0 of 8 joined in" and tab.is_disabled("Undo")
  expect tab.count(css("nav .won")) == 0
  tab.reload()
  expect tab.texts(css("h2")) == ["Deep Woods"]
  tab.click("First Light")
  expect home_of(tab, "Freya") == (7, 2)
}

test "an open valley that's cleared stays clear, and can be brought back by Undo" {
  tab = open_own_valley()
  clear_all(tab)
  play_through(tab)
  expect verdict(tab) == "Nobody lives here yet."
  tab.click("Undo")
  expect tab.count(css(".home")) == 16
  tab.click("Redo")
  tab.reload()
  expect tab.count(css(".home")) == 0
}

test "another tab's move ends this tab's chorus and its Undo, but a move elsewhere doesn't" {
  tab = open_tab("/")
  mouse(tab).click(middle(7, 2))
  play_through(tab)
  other = open_tab("/")
  other.click("Deep Woods")
  mouse(other).click(middle(6, 2))
  expect tally(tab) == "8 of 8 joined in" and tab.is_enabled("Undo")
  other.click("First Light, won")
  other.click("Clear all")
  expect tally(tab) == "0 of 8 joined in" and tab.is_disabled("Undo")
  expect home_of(tab, "Freya") is none
}

test "a save that was edited by hand can't put a piece where the player couldn't" {
  tab = open_tab("/")

  // Only the fourth is allowed. The others are on a ridge, on a neighbor, a dog who already lives
  // here, a second cabin, and ice that this puzzle doesn't supply.
  tab.store(
    :local,
    "progress",
    `{"last_level": "first-light", "won": ["ghost"], "plans": {"first-light": [`
      + `{"piece": {"cabin": "freya"}, "spot": {"column": 7, "row": 4}},`
      + `{"piece": {"cabin": "freya"}, "spot": {"column": 4, "row": 2}},`
      + `{"piece": {"cabin": "nova"}, "spot": {"column": 6, "row": 2}},`
      + `{"piece": {"cabin": "freya"}, "spot": {"column": 5, "row": 2}},`
      + `{"piece": {"cabin": "freya"}, "spot": {"column": 7, "row": 2}},`
      + `{"piece": {"ground": "ice"}, "spot": {"column": 8, "row": 2}}]}}`,
  )
  tab.reload()
  expect tab.is_visible("Ghost, won") and tab.count(css(".home")) == 8
  expect (home_of(tab, "Freya"), home_of(tab, "Nova")) == (some((5, 2)), some((4, 2)))

  // Over that ice, Freya would have reached Aspen.
  play_through(tab)
  expect tally(tab) == "3 of 8 joined in"
}

test "the game can be played when its save is damaged, and there's no room for another" {
  tab = open_tab("/")
  tab.store(:local, "progress", "\{ not JSON")
  tab.reload()
  tab.set_storage_full(true)
  mouse(tab).click(middle(7, 2))
  play_through(tab)
  expect tally(tab) == "8 of 8 joined in"
}
