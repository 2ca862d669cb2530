import test_tabs { css, open_blank_tab, open_tab }
import ./device { middle, mouse }
import ./friends_valley { row_code }
import ./helpers {
  address_in, clear_all, damaged_link, fresh_start, home_of, open_row, play_through, put_back,
  puzzles_in_row, row_link, shared, tally,
}
import ./speaker { DeafSpeaker, Speaker }

with test_tabs, Speaker = DeafSpeaker {}

test "a link opens the same valley for a friend, and leaves their own alone" {
  tab = open_tab("/")
  mouse(tab).click(middle(7, 2))
  tab.click("Share")
  tab.click("Copy")
  link = tab.copied() else panic("it should be copied")
  expect link.starts_with("http")

  friend = open_tab(address_in(link), browser: "friend")
  expect friend.texts(css("h2")) == ["A Friend's Valley"] and home_of(friend, "Freya") == (7, 2)
  play_through(friend)
  expect tally(friend) == "8 of 8 joined in"
  clear_all(friend)
  friend.click("Your Own Valley")
  expect friend.count(css(".home")) == 16
  friend.reload()
  expect friend.texts(css("h2")) == ["Your Own Valley"]
}

test "a friend's valley doesn't take the place of the one that the player was in" {
  tab = open_tab("/?valley=x{"s".repeat(164)}")
  tab.click("Too Soon")
  tab.click("A Friend's Valley")
  tab.reload()
  expect tab.texts(css("h2")) == ["Too Soon"]
}

test "a damaged link says so, and opens the first valley" {
  tab = open_tab("/?valley=sssx")
  expect tab.is_visible(damaged_link)
  expect tab.texts(css("h2")) == ["First Light"]
}

test "a save that can't be read is reported before a damaged link" {
  tab = open_blank_tab()
  tab.store(:local, "progress", "oops")
  tab.visit("/?valley=sssx")
  expect tab.screen().cut_text(fresh_start).1?.contains(damaged_link) == true
}

test "what's built in a friend's valley can be found again without its link" {
  tab = open_row("xP")
  tab.click("Nova")
  mouse(tab).click(middle(3, 4))
  tab.click("Too Soon")
  tab.click("A Friend's Valley")
  tab.reload()
  tab.click("A Friend's Valley")
  expect (home_of(tab, "Pip"), home_of(tab, "Nova")) == (some((1, 4)), some((3, 4)))
  tab.reload()
  expect tab.texts(css("h2")) == ["Too Soon"]
}

test "friends' valleys are numbered, and a phone has room for many" {
  tab = open_tab("/")
  tab.resize(360, 740)
  for initial in ["P", "N", "O", "T"] {
    tab.visit("/?valley=x{initial}{"s".repeat(163)}")
    clear_all(tab)
  }

  expect tab.texts(css("nav button"))[9..] == ["", "2", "3", "4"]
  expect tab.attribute("A Friend's Valley 4", "aria-current") == "true"
  expect not tab.overflows_horizontally(css("html"))
}

test "a friend's valley that has been changed can still be heard as it was sent" {
  clear_all(open_row("xP"))
  tab = open_row("xP")
  expect home_of(tab, "Pip") is none
  put_back(tab)
  expect home_of(tab, "Pip") == (1, 4)
}

test "a friend's valley that's put back leaves the row once the player has left it" {
  tab = open_row("xP")
  expect tab.is_disabled("Put it back as it was sent")
  clear_all(tab)
  tab.visit("/")
  expect not tab.is_visible("Put it back as it was sent")
  tab.click("A Friend's Valley")
  put_back(tab)
  expect tab.is_disabled("Put it back as it was sent") and tab.count(css("nav button")) == 10
  tab.click("Too Soon")
  expect tab.count(css("nav button")) == 9
}

test "an address with both links opens its valley, or its puzzle if the valley is damaged" {
  puzzle = "&puzzle=41-1-N-{row_code("xP")}"
  tab = open_tab(row_link("xP") + puzzle)
  expect tab.texts(css("h2")) == ["A Friend's Valley"] and puzzles_in_row(tab) == []
  other = open_tab("/?valley=sssx{puzzle}", browser: "other")
  expect other.texts(css("h2")) == ["A"] and not other.is_visible(damaged_link)
}

test "a dog who's in a link twice lives on the first spot, and that doesn't count as a change" {
  tab = open_row("xsBsBiwr")
  expect tab.count(css(".home")) == 1 and home_of(tab, "Bruno") == (2, 4)
  play_through(tab)
  expect tab.is_visible("Bruno's howl on beat 2") and tally(tab) == "1 of 1 joined in"
  expect tab.is_disabled("Put it back as it was sent") and shared(tab) == row_link("xsBssiwr")
}
