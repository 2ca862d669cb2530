// Steps and questions that the page tests share.
import codec
import math
import test_tabs { BrowserTab, css, open_tab, wait }
import ./friends_valley { row_code }
import ./grid { all_spots }
import ./picture { Point }

pub const damaged_link = "That link is damaged, so its valley couldn't be opened."
pub const fresh_start = "Your saved game couldn't be read, so this is a fresh start."

// The link to a friend's valley that's all snow but for this stretch of row 4, as in `row_code`.
pub fn row_link(row: Str) -> Text { "/?valley={row_code(row)}" }

pub fn open_row(row: Str) -> BrowserTab { open_tab(row_link(row)) }

// The link to a puzzle in such a valley. `terms` is its howls and its tray, as in "1-Pii".
pub fn puzzle_link(title: Str, terms: Str, row: Str) -> Text {
  "/?puzzle={codec.hex(title)}-{terms}-{row_code(row)}"
}

pub fn open_own_valley() -> BrowserTab {
  tab = open_tab("/")
  tab.click("Your Own Valley")
  tab
}

// The label and the count on each piece in the tray, but for ground that a maker has left at 0.
pub fn tray_of(tab: BrowserTab) -> List<Text> { tab.texts(css(".piece:not(.none) span")) }

// The counts of ice, woods and ridge that a maker is shown.
pub fn supplies_of(tab: BrowserTab) -> Text { tab.texts(css(".supply .left")).join(" ") }

pub fn click_times(tab: BrowserTab, label: Str, times: Int) {
  for _ in 0..times { tab.click(label) }
}

pub fn has_mark(tab: BrowserTab, column: Int, row: Int) -> Bool {
  tab.count(css("[data-mark='{column}-{row}']")) == 1
}

// The friends' puzzles in the row, as a screen reader names them.
pub fn puzzles_in_row(tab: BrowserTab) -> List<Text> {
  List.filled_by(
    tab.count(css(".friends-puzzles button")),
    i => tab.name_of(css(".friends-puzzles button:nth-child({i + 1})")),
  )
}

// Waits until the middle of a beat, so that a timer that's a little late makes no difference.
pub fn play_until(tab: BrowserTab, beat: Int) {
  tab.click("Sound the siren")
  wait(400ms * beat + 200ms)
}

pub fn play_through(tab: BrowserTab) {
  tab.click("Sound the siren")
  tab.click("Skip to the end")
}

// These two agree to the question, which only an open valley asks.
pub fn clear_all(tab: BrowserTab) {
  tab.click("Clear all")
  tab.click("Clear it")
}

pub fn put_back(tab: BrowserTab) {
  tab.click("Put it back as it was sent")
  tab.click("Put it back")
}

pub fn tally(tab: BrowserTab) -> Text { tab.texts(css(".tally"))[0] }

pub fn pose(tab: BrowserTab, dog: Str) -> Text {
  tab.attribute(css("[data-dog={dog}]"), "data-pose") else "away"
}

pub fn tag(tab: BrowserTab, dog: Str) -> Text { tab.texts(css("[data-tag={dog}] .figure"))[0] }

// The address in Share's link, which holds the whole of the valley that's on show.
pub fn shared(tab: BrowserTab) -> Text {
  tab.click("Share")
  link = tab.value(css("dialog input"))
  tab.click("Close")
  address_in(link)
}

// A link without its site, as a tab takes it.
pub fn address_in(link: Str) -> Text { "/?{link.cut('?').1 else panic("a link has a query")}" }

// Presses a key with the cursor this many rows behind the siren. Unlike a click, it needs no
// Chromium.
pub fn tap_above_siren(tab: BrowserTab, rows: Int, key: Str) {
  tab.focus("Mute")
  tab.focus(css("#board"))
  for _ in 0..=rows { tab.press("up") }
  tab.press(key)
}

// The column and row at which a dog's cabin is drawn.
pub fn home_of(tab: BrowserTab, dog: Str) -> (Int, Int)? { spot_of(tab, css("[data-dog={dog}]")) }

pub fn siren_of(tab: BrowserTab) -> (Int, Int)? { spot_of(tab, css("#siren")) }

fn spot_of(tab: BrowserTab, target: Str) -> (Int, Int)? {
  if tab.count(target) == 0 { return none }
  drawn = tab.attribute(target, "transform")
  spot = try all_spots.first_where(spot => drawn == picture.moved_to(spot))
  (spot.column, spot.row)
}

// The column and row at each end of each arrow in a group, worked back from how it's drawn.
pub fn arrows(tab: BrowserTab, group: Str) -> List<((Int, Int), (Int, Int))> {
  var found = List<((Int, Int), (Int, Int))>()
  for position in 1..=tab.count(css("{group} .arrow")) {
    arrow = "{group} .arrow:nth-of-type({position})"
    [x, y, degrees] = numbers_in(tab, arrow, "transform") else panic("an arrow is moved and turned")

    // Its curve is pulled toward a point that's halfway along.
    length = 2.0 * numbers_in(tab, "{arrow} .line", "d")[2]
    angle = degrees * math.pi / 180.0
    found.push((drawn_at(x, y), drawn_at(x + length * angle.cos(), y + length * angle.sin())))
  }

  found
}

fn numbers_in(tab: BrowserTab, selector: Str, attribute: Str) -> List<F64> {
  var text = tab.attribute(css(selector), attribute) else ""
  for mark in ["(", ")", "M", "Q"] { text = text.replace(mark, " ") }
  text.words().list().filter_map(word => word.to_float())
}

fn drawn_at(x: F64, y: F64) -> (Int, Int) {
  spot = picture.spot_near(Point { x, y }) else panic("it should be in the valley")
  (spot.column, spot.row)
}

pub fn verdict(tab: BrowserTab) -> Text { tab.texts(css(".verdict p")).join("") }

// Scrolls down by this many pixels, or as far as the page goes.
pub fn scroll(tab: BrowserTab, pixels: F64) {
  tab.scroll_by(css("#board"), 0.0, pixels)
  wait(100ms)
}

// Each spot that differs from an earlier link, with the letter that it has now.
pub fn changes_since(tab: BrowserTab, link: Str) -> List<(Int, Int, Text)> {
  (before, now) = (link[link.size - all_spots.size..], shared(tab)[link.size - all_spots.size..])
  all_spots
    .filter(spot => before[spot.index()] != now[spot.index()])
    .map(spot => (Int(spot.column), Int(spot.row), Text(now[spot.index()..spot.index() + 1])))
}
