// Steps and questions that the page tests share.
import test_tabs { BrowserTab, css, wait }

// Waits until the middle of a beat, so that a timer that's a little late makes no difference.
pub fn play_until(tab: BrowserTab, beat: Int) {
  tab.click("Sound the siren")
  wait(400ms * beat + 200ms)
}

pub fn play_through(tab: BrowserTab) {
  tab.click("Sound the siren")
  tab.click("Skip to the end")
}

pub fn tally(tab: BrowserTab) -> Text { tab.texts(css(".tally"))[0] }

pub fn pose(tab: BrowserTab, dog: Str) -> Text {
  tab.attribute(css("[data-dog={dog}]"), "data-pose") else "away"
}

pub fn tag(tab: BrowserTab, dog: Str) -> Text { tab.texts(css("[data-tag={dog}] .figure"))[0] }
