// A browser scrolls back a page that has become too short to fill the window. That would move the
// valley under the pointer whenever a chorus or a card went, so the page is kept long enough.
import browser
import viewport
import ./game

// From the top of the page to the bottom of the window, in pixels. It's 0 until the page is held.
pub var least_height = 0.0

// A pointer in the valley or the tray calls this before it changes anything.
pub fn hold() {
  bottom = window.scroll_y + window.inner_height

  // Safari lets the page be pulled past its end, which mustn't lengthen it. The height is rounded.
  if bottom < F64(document.document_element.scroll_height + 1) { @least_height = bottom }
}

// Any spare room goes as the player scrolls back.
task follow_window {
  run while @least_height > 0.0

  loop {
    await Window.wait_for(["scroll", "resize"])
    hold()
  }
}

// Another valley, or another width, is laid out afresh.
task start_afresh {
  restart on game.level.id, viewport.width

  @least_height = 0.0
}
