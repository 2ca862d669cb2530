import test_tabs { open_tab, wait }
import ./chorus { Chorus }
import ./helpers { play_until }
import ./levels
import ./plan { Plan }

pub data DeafSpeaker {}

pub DeafSpeaker is Speaker {
  fn play(self, _sound: Sound) {}
  fn hush(self) {}
}

// The pitch that each sound so far held in its middle, in hertz.
pub fn held_pitches() -> List<Text> {
  Speaker.play.calls.map(call => call.args.sound.pitches[48].to_fixed(0))
}

test "the siren and each dog are heard on their beats" with test_tabs, Speaker = DeafSpeaker {} {
  tab = open_tab("/")
  expect held_pitches() == []
  play_until(tab, 1)
  expect held_pitches() == ["440", "524"]
  wait(400ms)
  expect held_pitches() == ["440", "524", "294"]
  wait(1m)
  expect held_pitches() == ["440", "524", "294", "523"]
}

test "every howl of sixteen dogs is played on its beat, for its length"
    with test_tabs, Speaker = DeafSpeaker {} {
  set_time_limit(120s)
  level = levels.own_valley
  howls = Chorus(Plan(level.site(), level.first_placements()).valley()).howls
  expect howls.any(howl => howls.count(other => other.start == howl.start) > 1)

  tab = open_tab("/")
  tab.click(level.title)
  play_until(tab, 0)
  for beat in 0..=100 {
    begun = howls.filter(howl => howl.start <= beat).map(howl => howl.kennel.husky)
    expect held_pitches()[2..] == begun.map(husky => husky.frequency().to_fixed(0))
    expect Speaker.play.calls[2..].map(call => (call.args.sound.seconds / 0.4).round())
      == begun.map(husky => F64(husky.voice.length))
    wait(400ms)
  }
}

test "skipping hushes the chorus, and nobody else starts" with test_tabs, Speaker = DeafSpeaker {} {
  tab = open_tab("/")
  play_until(tab, 1)
  hushes = Speaker.hush.calls.size
  tab.click("Skip to the end")
  wait(1m)
  expect Speaker.hush.calls.size == hushes + 1 and held_pitches().size == 2
}

test "muting in any tab hushes a howl that has begun" with test_tabs, Speaker = DeafSpeaker {} {
  tab = open_tab("/")
  play_until(tab, 2)
  hushes = Speaker.hush.calls.size
  if each(true, false) { tab.click("Mute") } else { tab.store(:local, "muted", "true") }
  expect tab.attribute("Mute", "aria-pressed") == "true"
  expect Speaker.hush.calls.size == hushes + 1
}

test "a muted page stays silent, even after a reload" with test_tabs, Speaker = DeafSpeaker {} {
  tab = open_tab("/")
  tab.click("Mute")
  tab.reload()
  play_until(tab, 3)
  expect held_pitches() == []
  tab.click("Mute")
  wait(1m)
  expect held_pitches() == ["523"]
}

// This one uses the real speaker, so it runs in Chromium.
test "the browser accepts all the sounds of a chorus" with test_tabs {
  tab = open_tab("/")
  play_until(tab, 6)
  tab.click("Skip to the end")
  expect tab.browser_messages() == []
}
