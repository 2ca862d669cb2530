// Plays a chorus a beat at a time. The whole of it is worked out before the first beat.
import storage
import ./chorus { Chorus }
import ./outcome
import ./song { Sound, beat_time }
import ./speaker { Speaker }
import ./valley { Beat, Valley }

// This is none until the siren is sounded, and again as soon as the valley changes.
pub var performance: Chorus? = none
pub var beat: Beat = 0

live muting = storage.slot("muted", false)

pub live is_muted = @muting.value
pub live last_beat = if @performance is some(sung) { outcome.last_beat(sung) } else { 0 }
pub live is_playing = play.running
pub live is_over = @performance is not none and @beat == @last_beat

pub action play(place: Valley) {
  restart if running

  sung = Chorus(place)
  Speaker.hush()
  @performance = sung
  @beat = 0
  while @beat < @last_beat {
    for sound in song.sounds_on(sung, @beat) { voice(sound) }
    await sleep(beat_time)
    @beat += 1
  }
}

// Stops playing, and shows the valley as it was on this beat.
pub fn seek(wanted: Int) {
  if play.running { Speaker.hush() }
  play.stop()
  @beat = wanted.clamp(0, @last_beat)
}

pub fn clear() {
  seek(0)
  @performance = none
}

pub fn voice(sound: Sound) {
  if not @is_muted { Speaker.play(sound) }
}

pub fn toggle_sound() { @muting.set(not @is_muted) }

// Mute may have been pressed in another tab.
task hush_when_muted {
  run while @is_muted

  Speaker.hush()
}
