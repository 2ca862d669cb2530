import ./chorus { snowfield }
import ./grid { at }

test "a dog starts on the note that set it off, and holds its favorite" {
  sung = Chorus(snowfield([(:otto, at(4, 4)), (:nova, at(8, 4))]))
  expect sounds_on(sung, 7).is_empty()
  [nova] = sounds_on(sung, 8) else panic("Nova should start alone")

  // Otto's F4 is 349 Hz, and Nova's C5 is 523.
  expect (nova.pitches[0].round(), nova.pitches[points / 2].round()) == (349.0, 523.0)
  expect nova.seconds == 2.4
  expect nova.pan > 0.0 and sounds_on(sung, 4)[0].pan < 0.0
}

test "every howl scoops up by no more than an octave, and starts and ends without a click" {
  husky = each(Husky.all)
  for other in Husky.all {
    sound = cry(husky, other.frequency())
    expect 0.499 < sound.pitches[0] / husky.frequency() < 0.95
    expect sound.swell[0] == 0.0 and sound.swell[points - 1] == 0.0
    expect sound.swell.all(level => 0.0 <= level <= 1.0)
  }
}
