import random
import test_tabs { BrowserTab, css, open_blank_tab, open_tab, wait }
import ./device { middle, mouse }
import ./friends_valley { row_code }
import ./helpers {
  clear_all, fresh_start, home_of, play_through, put_back, row_link, shared, siren_of,
  tap_above_siren,
}
import ./speaker { DeafSpeaker, Speaker }

with test_tabs, Speaker = DeafSpeaker {}

type Destination = puzzle | own | pips_link | ottos_link

// The dog lives on the last spot, so these codes differ only in their last letter.
fn with_distant(dog: Str) -> Text { "x{"s".repeat(103)}{dog}" }

fn go_to(tab: BrowserTab, destination: Destination) {
  match destination {
    :puzzle => tab.click("Deep Woods")
    :own => tab.click("Your Own Valley")
    :pips_link => tab.visit(row_link(with_distant("P")))
    :ottos_link => tab.visit(row_link(with_distant("O")))
  }
}

// The seeds are fixed because each run takes seconds.
test "wherever the player has built, a new tab can find it as they left it" {
  set_time_limit(120s)
  var rng = random.new(each(0..4)), left = Map<Destination, Text>()
  tab = open_tab("/")
  for _ in 0..8 {
    destination = Destination.all[rng.below(Destination.all.size)]
    go_to(tab, destination)
    if left.get(destination) is some(valley) { expect shared(tab) == valley }
    tab.press_in("Nova", "enter")
    tap_above_siren(tab, 1 + rng.below(2), "enter")
    left[destination] = shared(tab)
  }

  later = open_tab("/")
  var found = List<Text>()
  for position in 1..=later.count(css("nav button")) {
    later.click(css("nav button:nth-of-type({position})"))
    found.push(shared(later))
  }

  expect left.keys().filter(destination => not found.has(left[destination])) == []
}

test "whatever is done to a friend's valley, both theirs and the player's can be had back" {
  set_time_limit(120s)
  var rng = random.new(each(0..4))
  sent = row_link(with_distant("P"))
  tab = open_tab(sent)
  for _ in 0..4 {
    tab.press_in(["Nova", "Pip", "Ridge"][rng.below(3)], "enter")
    tap_above_siren(tab, 1 + rng.below(3), "enter")
    if rng.below(2) == 0 { tab.reload() }
  }

  changed = shared(tab)
  put_back(tab)
  expect shared(tab) == sent and changed != sent
  tab.click("Undo")
  expect shared(tab) == changed
}

test "a save that can't be read is reported until the player builds, and its text is kept" {
  tab = open_tab("/")
  expect not tab.is_visible(fresh_start)
  mouse(tab).click(middle(7, 2))
  play_through(tab)
  tab.reload()
  expect tab.is_visible("First Light, won") and not tab.is_visible(fresh_start)

  damaged = (tab.stored(:local, "progress") else "").replace(`"column":7`, `"column":99`)
  tab.store(:local, "progress", damaged)
  tab.reload()
  expect tab.is_visible(fresh_start) and tab.texts(css("h2")) == ["First Light"]
  expect home_of(tab, "Freya") is none and not tab.is_visible("First Light, won")
  mouse(tab).click(middle(7, 2))
  wait(1s)
  expect not tab.is_visible(fresh_start)
  tab.reload()
  expect home_of(tab, "Freya") == (7, 2) and not tab.is_visible(fresh_start)
  expect tab.stored(:local, "progress.unread") == damaged
}

test "that report stays through anything but building, until it's dismissed" {
  set_time_limit(120s)
  tab = open_blank_tab()
  tab.store(:local, "progress", each("", "\{ not JSON", `{"won": 3}`))
  tab.visit("/")
  play_through(tab)
  tab.click("Your Own Valley")
  clear_all(tab)
  tab.press("escape")
  wait(10m)
  expect tab.is_visible(fresh_start)
  tab.click(each("OK", "Dismiss"))
  tab.click("Too Soon")
  wait(1s)
  expect not tab.is_visible(fresh_start)
}

test "a save from before sirens could move opens as it did" {
  set_time_limit(120s)
  tab = open_blank_tab()
  nova = `[{"piece":{"cabin":"nova"},"spot":{"column":2,"row":4}}]`
  friends_id = "postcard-{row_code(with_distant("P"))}"
  tab.store(
    :local,
    "progress",
    `{"last_level":"open","won":["ghost"],"plans":{"open":`
      + nova
      + `,"`
      + friends_id
      + `":`
      + nova
      + "}}",
  )
  tab.visit("/")
  expect tab.texts(css("h2")) == ["Your Own Valley"] and not tab.is_visible(fresh_start)
  expect tab.is_visible("Ghost, won") and tab.count(css("nav button")) == 10
  for (title, siren) in [("Your Own Valley", (0, 5)), ("A Friend's Valley", (0, 4))] {
    tab.click(title)
    play_through(tab)
    expect siren_of(tab) == siren and tab.count(css(".home")) == 1
    expect tab.is_visible("Nova's howl on beat 2")
  }
}
