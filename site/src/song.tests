import ./chorus { snowfield }
import ./grid { at }

test "a dog starts on the note that set it off, and holds its favorite" {
  sung = Chorus(snowfield([(:otto, at(4, 4)), (:nova, at(8, 4))]))
  expect sounds_on(sung, 7).is_empty()
  [nova] = sounds_on(sung, 8) else panic("Nova should start alone")

  // Otto's F4 is 349 Hz, and Nova's C5 is 523.
  expect (nova.pitches[0].round(), nova.pitches[points / 2].round()) == (349.0, 523.0)
  expect nova.seconds == 2.4
  expect nova.pan > 0.0 and sounds_on(sung, 4)[0].pan < 0.0
}

test "every howl scoops up by no more than an octave, and starts and ends without a click" {
  husky = each(Husky.all)
  for other in Husky.all {
    sound = cry(husky, other.frequency())
    expect 0.499 < sound.pitches[0] / husky.frequency() < 0.95
    expect sound.swell[0] == 0.0 and sound.swell[points - 1] == 0.0
    expect sound.swell.all(level => 0.0 <= level <= 1.0)
  }
}

test "dogs who start on the same beat are each heard" {
  sung = Chorus(snowfield([(:pip, at(1, 2)), (:bruno, at(2, 4)), (:sitka, at(1, 6))]))
  expect sounds_on(sung, 2).map(sound => (sound.pitches[points / 2].round(), sound.seconds))
    == [(698.0, 1.2), (147.0, 3.6), (392.0, 2.4)]
}

test "each dog is heard for as long as it howls, at 0.4 seconds a beat" {
  husky = each(Husky.all)
  tenths = 4 * husky.voice.length
  expect cry(husky, 440.0).seconds.to_fixed(3) == "{tenths / 10}.{tenths % 10}00"
}

test "the siren sounds at noon only, for six beats" {
  sung = Chorus(snowfield([]))
  expect sounds_on(sung, 0).map(sound => sound.seconds) == [2.4, 2.4]
  expect sounds_on(sung, 1).is_empty()
}

test "a dog whom the siren sets off starts on the siren's A" {
  [otto] = sounds_on(Chorus(snowfield([(:otto, at(4, 4))])), 4) else panic("Otto should start")
  expect otto.pitches[0].round() == 220.0
}

test "no two voices sound alike" {
  timbres = Voice.all.map(voice => timbre_of(voice))
  expect timbres.all(timbre => timbres.count(other => other.harmonics == timbre.harmonics) == 1)
}
