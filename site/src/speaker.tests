import test_tabs { open_tab, wait }
import ./helpers { play_until }

pub data DeafSpeaker {}

pub DeafSpeaker is Speaker {
  fn play(self, _sound: Sound) {}
  fn hush(self) {}
}

// The pitch that each sound so far held in its middle, in hertz.
pub fn held_pitches() -> List<Text> {
  Speaker.play.calls.map(call => call.args.sound.pitches[48].to_fixed(0))
}

test "the siren and each dog are heard on their beats" with test_tabs, Speaker = DeafSpeaker {} {
  tab = open_tab("/")
  expect held_pitches() == []
  play_until(tab, 1)
  expect held_pitches() == ["440", "524"]
  wait(400ms)
  expect held_pitches() == ["440", "524", "294"]
  wait(1m)
  expect held_pitches() == ["440", "524", "294", "523"]
}

test "skipping hushes the chorus, and nobody else starts" with test_tabs, Speaker = DeafSpeaker {} {
  tab = open_tab("/")
  play_until(tab, 1)
  hushes = Speaker.hush.calls.size
  tab.click("Skip to the end")
  wait(1m)
  expect Speaker.hush.calls.size == hushes + 1 and held_pitches().size == 2
}

test "a muted page stays silent, even after a reload" with test_tabs, Speaker = DeafSpeaker {} {
  tab = open_tab("/")
  tab.click("Mute")
  tab.reload()
  play_until(tab, 3)
  expect held_pitches() == []
  tab.click("Mute")
  wait(1m)
  expect held_pitches() == ["523"]
}

// This one uses the real speaker, so it runs in Chromium.
test "the browser accepts all the sounds of a chorus" with test_tabs {
  tab = open_tab("/")
  play_until(tab, 6)
  tab.click("Skip to the end")
  expect tab.browser_messages() == []
}
