// The mouse and the fingers with which the page tests press on the valley.
import test_tabs { BoundingBox, BrowserTab, css, open_blank_tab }
import ./picture { Point }

pub const phone = (390, 844)
pub const desktop = (1366, 768)

// The middle of a spot, in the picture's own units.
pub fn middle(column: Int, row: Int) -> Point {
  Point { x: F64(50 + 62 * column + 31 * (row % 2)), y: F64(150 + 48 * row) }
}

// A tab's mouse, or one of its fingers. Each step scrolls the whole valley into view, unless the
// device `keeps_scroll`.
pub data Device { tab: BrowserTab, finger: Int? = none, keeps_scroll: Bool = false }

pub fn mouse(tab: BrowserTab) -> Device { Device { tab } }

// The tab needs a touch screen.
pub fn finger(tab: BrowserTab, number: Int = 1) -> Device { Device { tab, finger: number } }

pub fn open_touch_tab(size: (Int, Int) = (1280, 800)) -> BrowserTab {
  open_window(size, "/", is_touch: true)
}

// A narrow window is played by finger, and a wide one by mouse.
pub fn open_device(size: (Int, Int), address: Str = "/") -> Device {
  is_touch = size.0 < 1200
  tab = open_window(size, address, is_touch: is_touch)
  Device { tab, finger: if is_touch { 1 } else { none }, keeps_scroll: true }
}

// Each size has a browser of its own, with nothing saved.
fn open_window(size: (Int, Int), address: Str, is_touch: Bool) -> BrowserTab {
  tab = open_blank_tab(browser: "{size.0} by {size.1}")
  if is_touch { tab.add_touch_screen() }
  tab.resize(size.0, size.1)
  tab.visit(address)
  tab
}

// The target of a step, and the point in it. A step doesn't scroll if that's the page itself.
fn Device.aim(self, at: Point) -> (Text, Point) {
  if not @keeps_scroll { return (css("#board"), at) }
  (valley, body) = (valley_box(@tab), @tab.bounding_box(css("body")))
  scale = valley.width / picture.width
  (css("body"), Point { x: valley.x - body.x + at.x * scale, y: valley.y - body.y + at.y * scale })
}

pub fn Device.press(self, at: Point) {
  if @finger is some(number) {
    (target, point) = @aim(at)
    @tab.finger_down(target, point.x, point.y, finger: number)
  } else {
    @move(at)
    @tab.pointer_down()
  }
}

pub fn Device.press_in_tray(self, piece: Str) {
  if @finger is some(number) { return @tab.finger_down(piece, 20.0, 20.0, finger: number) }
  @tab.hover(piece)
  @tab.pointer_down()
}

pub fn Device.move(self, to: Point) {
  (target, point) = @aim(to)
  if @finger is some(number) {
    @tab.finger_move(target, point.x, point.y, finger: number)
  } else {
    @tab.point_at(target, point.x, point.y)
  }
}

pub fn Device.release(self) {
  if @finger is some(number) { @tab.finger_up(finger: number) } else { @tab.pointer_up() }
}

pub fn Device.click(self, at: Point) {
  @press(at)
  @release()
}

pub fn Device.drag(self, from: Point, to: Point) {
  @press(from)
  @move(to)
  @release()
}

// A point of something in the valley, by how far across it and down it that is, from 0 to 1.
pub fn Device.part_of(self, selector: Str, across: F64 = 0.5, down: F64 = 0.5) -> Point {
  (box, valley) = (@tab.bounding_box(css(selector)), valley_box(@tab))
  pixel = picture.width / valley.width
  Point {
    x: (box.x + box.width * across - valley.x) * pixel,
    y: (box.y + box.height * down - valley.y) * pixel,
  }
}

pub fn Device.number_of(self, dog: Str) -> Point { @part_of("[data-tag={dog}] .figure") }

pub fn Device.horn(self, across: F64) -> Point { @part_of("#siren .horns", across, 0.55) }

// How far one of the screen's pixels reaches in the picture.
pub fn Device.pixel(self) -> F64 { picture.width / valley_box(@tab).width }

pub fn valley_box(tab: BrowserTab) -> BoundingBox { tab.bounding_box(css("#board")) }
