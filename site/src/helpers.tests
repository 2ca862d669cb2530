// Steps and questions that the page tests share.
import codec
import math
import test_tabs { BoundingBox, BrowserTab, css, open_blank_tab, open_tab, wait }
import ./grid { all_spots }
import ./picture { Point }

// Opens a friend's valley that's all snow, but for this stretch of row 4. It has a link's letters:
// x for the siren, s for snow, i for ice, and a capital for a dog.
pub fn open_row(row: Str) -> BrowserTab {
  open_tab("/?valley={"s".repeat(60)}{row.pad_end(105, fill: 's')}")
}

// The link to a puzzle that's all snow but for this stretch of row 4. `terms` is its howls and its
// tray, as in "1-Pii".
pub fn dare_link(title: Str, terms: Str, row: Str) -> Text {
  "/?puzzle={codec.hex(title)}-{terms}-{"s".repeat(60)}{row.pad_end(105, fill: 's')}"
}

// The label and the count on each piece in the tray, but for ground that a maker has left at 0.
pub fn tray_of(tab: BrowserTab) -> List<Text> { tab.texts(css(".piece:not(.none) span")) }

// The counts of ice, woods and ridge that a maker is shown.
pub fn supplies_of(tab: BrowserTab) -> Text { tab.texts(css(".supply .left")).join(" ") }

pub fn click_times(tab: BrowserTab, label: Str, times: Int) {
  for _ in 0..times { tab.click(label) }
}

pub fn has_mark(tab: BrowserTab, column: Int, row: Int) -> Bool {
  tab.count(css("[data-mark='{column}-{row}']")) == 1
}

// The friends' puzzles in the row, as a screen reader names them.
pub fn dares_of(tab: BrowserTab) -> List<Text> {
  List.filled_by(
    tab.count(css(".dares button")),
    i => tab.name_of(css(".dares button:nth-child({i + 1})")),
  )
}

// Waits until the middle of a beat, so that a timer that's a little late makes no difference.
pub fn play_until(tab: BrowserTab, beat: Int) {
  tab.click("Sound the siren")
  wait(400ms * beat + 200ms)
}

pub fn play_through(tab: BrowserTab) {
  tab.click("Sound the siren")
  tab.click("Skip to the end")
}

// These two agree to the question, which only an open valley asks.
pub fn clear_all(tab: BrowserTab) {
  tab.click("Clear all")
  tab.click("Clear it")
}

pub fn put_back(tab: BrowserTab) {
  tab.click("Put it back as it was sent")
  tab.click("Put it back")
}

pub fn tally(tab: BrowserTab) -> Text { tab.texts(css(".tally"))[0] }

pub fn pose(tab: BrowserTab, dog: Str) -> Text {
  tab.attribute(css("[data-dog={dog}]"), "data-pose") else "away"
}

pub fn tag(tab: BrowserTab, dog: Str) -> Text { tab.texts(css("[data-tag={dog}] .figure"))[0] }

// The middle of a spot, in the picture's own units.
pub fn middle(column: Int, row: Int) -> Point {
  Point { x: F64(50 + 62 * column + 31 * (row % 2)), y: F64(150 + 48 * row) }
}

// Moves the pointer to the middle of a spot.
pub fn point(tab: BrowserTab, column: Int, row: Int) {
  tab.point_at(css("#board"), middle(column, row).x, middle(column, row).y)
}

pub fn click_spot(tab: BrowserTab, column: Int, row: Int) {
  point(tab, column, row)
  tab.pointer_down()
  tab.pointer_up()
}

pub fn drag_spot(tab: BrowserTab, from: (Int, Int), to: (Int, Int)) {
  point(tab, from.0, from.1)
  tab.pointer_down()
  point(tab, to.0, to.1)
  tab.pointer_up()
}

// The address in Share's link, from its "?" on.
pub fn shared(tab: BrowserTab) -> Text {
  tab.click("Share")
  link = tab.value(css("dialog input"))
  tab.click("Close")
  "/?{link.cut('?').1 else panic("a link has a query")}"
}

// Presses a key with the cursor this many rows behind the siren. Unlike a click, it needs no
// Chromium.
pub fn tap_above_siren(tab: BrowserTab, rows: Int, key: Str) {
  tab.focus("Mute")
  tab.focus(css("#board"))
  for _ in 0..=rows { tab.press("up") }
  tab.press(key)
}

// The column and row at which a dog's cabin is drawn.
pub fn home_of(tab: BrowserTab, dog: Str) -> (Int, Int)? { spot_of(tab, css("[data-dog={dog}]")) }

pub fn siren_of(tab: BrowserTab) -> (Int, Int)? { spot_of(tab, css("#siren")) }

fn spot_of(tab: BrowserTab, target: Str) -> (Int, Int)? {
  if tab.count(target) == 0 { return none }
  drawn = tab.attribute(target, "transform")
  spot = try all_spots.first_where(spot => drawn == picture.moved_to(spot))
  (spot.column, spot.row)
}

// The column and row at each end of each arrow in a group, worked back from how it's drawn.
pub fn arrows(tab: BrowserTab, group: Str) -> List<((Int, Int), (Int, Int))> {
  var found = List<((Int, Int), (Int, Int))>()
  for position in 1..=tab.count(css("{group} .arrow")) {
    arrow = "{group} .arrow:nth-of-type({position})"
    [x, y, degrees] = numbers_in(tab, arrow, "transform") else panic("an arrow is moved and turned")

    // Its curve is pulled toward a point that's halfway along.
    length = 2.0 * numbers_in(tab, "{arrow} .line", "d")[2]
    angle = degrees * math.pi / 180.0
    found.push((drawn_at(x, y), drawn_at(x + length * angle.cos(), y + length * angle.sin())))
  }

  found
}

fn numbers_in(tab: BrowserTab, selector: Str, attribute: Str) -> List<F64> {
  var text = tab.attribute(css(selector), attribute) else ""
  for mark in ["(", ")", "M", "Q"] { text = text.replace(mark, " ") }
  text.words().list().filter_map(word => word.to_float())
}

fn drawn_at(x: F64, y: F64) -> (Int, Int) {
  spot = picture.spot_near(Point { x, y }) else panic("it should be in the valley")
  (spot.column, spot.row)
}

pub fn verdict(tab: BrowserTab) -> Text { tab.texts(css(".verdict p")).join("") }

// A window, and the mouse or the finger that's used in it.
pub data Device { tab: BrowserTab, is_touch: Bool }

// Each size has a browser of its own, with nothing saved. The narrow ones have touch screens.
pub fn open_device(size: (Int, Int), address: Str = "/") -> Device {
  tab = open_blank_tab(browser: "{size.0} by {size.1}")
  is_touch = size.0 < 1200
  if is_touch { tab.add_touch_screen() }
  tab.resize(size.0, size.1)
  tab.visit(address)
  Device { tab, is_touch }
}

// A step scrolls the whole of its target into view, so these aim at the page and not the valley.
fn Device.on_page(self, at: Point) -> Point {
  (valley, body) = (valley_box(@tab), @tab.bounding_box(css("body")))
  scale = valley.width / picture.width
  Point { x: valley.x - body.x + at.x * scale, y: valley.y - body.y + at.y * scale }
}

pub fn Device.press(self, at: Point) {
  if @is_touch {
    Point { x, y } = @on_page(at)
    @tab.finger_down(css("body"), x, y)
  } else {
    @move(at)
    @tab.pointer_down()
  }
}

pub fn Device.press_in_tray(self, piece: Str) {
  if @is_touch { return @tab.finger_down(piece, 20.0, 20.0) }
  @tab.hover(piece)
  @tab.pointer_down()
}

pub fn Device.move(self, to: Point) {
  Point { x, y } = @on_page(to)
  if @is_touch { @tab.finger_move(css("body"), x, y) } else { @tab.point_at(css("body"), x, y) }
}

pub fn Device.release(self) {
  if @is_touch { @tab.finger_up() } else { @tab.pointer_up() }
}

pub fn Device.click(self, at: Point) {
  @press(at)
  @release()
}

pub fn Device.drag(self, from: Point, to: Point) {
  @press(from)
  @move(to)
  @release()
}

// A point of something in the valley, by how far across it and down it that is, from 0 to 1.
pub fn Device.part_of(self, selector: Str, across: F64 = 0.5, down: F64 = 0.5) -> Point {
  (box, valley) = (@tab.bounding_box(css(selector)), valley_box(@tab))
  pixel = picture.width / valley.width
  Point {
    x: (box.x + box.width * across - valley.x) * pixel,
    y: (box.y + box.height * down - valley.y) * pixel,
  }
}

// How far one of the screen's pixels reaches in the picture.
pub fn Device.pixel(self) -> F64 { picture.width / valley_box(@tab).width }

pub fn valley_box(tab: BrowserTab) -> BoundingBox { tab.bounding_box(css("#board")) }

// Scrolls down by this many pixels, or as far as the page goes.
pub fn scroll(tab: BrowserTab, pixels: F64) {
  tab.scroll_by(css("#board"), 0.0, pixels)
  wait(100ms)
}

// Each spot that differs from an earlier link, with the letter that it has now.
pub fn changes_since(tab: BrowserTab, link: Str) -> List<(Int, Int, Text)> {
  (before, now) = (link[link.size - all_spots.size..], shared(tab)[link.size - all_spots.size..])
  all_spots
    .filter(spot => before[spot.index()] != now[spot.index()])
    .map(spot => (Int(spot.column), Int(spot.row), Text(now[spot.index()..spot.index() + 1])))
}
