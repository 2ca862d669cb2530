// Plays a chorus a beat at a time. The whole of it is worked out before the first beat.
import storage
import ./chorus { Chorus }
import ./hand
import ./outcome
import ./song { Sound, beat_time }
import ./speaker { Speaker }
import ./valley { Beat, Valley }

// This is none until the siren is sounded, and again as soon as the valley changes.
pub var latest: Chorus? = none
pub var beat: Beat = 0

// The chorus on show. It's out of sight while a finger drags a piece, in case that's canceled.
pub live performance: Chorus? = if @latest?.valley == hand.valley { @latest } else { none }

live muting = storage.slot("muted", false)

pub live is_muted = @muting.value
pub live last_beat = if @latest is some(sung) { outcome.last_beat(sung) } else { 0 }
pub live is_playing = @performance is not none and carry_on.running
pub live is_over = @performance is not none and @beat == @last_beat

pub fn play(valley: Valley) {
  Speaker.hush()
  @latest = Chorus(valley)
  @beat = 0
  carry_on()
}

// Plays from the beat that's on show.
pub action carry_on() {
  restart if running

  sung = @latest else return
  while @beat < @last_beat {
    for sound in song.sounds_on(sung, @beat) { voice(sound) }
    await sleep(beat_time)
    @beat += 1
  }
}

// Stops playing, and shows the valley as it was on this beat.
pub fn seek(wanted: Int) {
  if carry_on.running { Speaker.hush() }
  carry_on.stop()
  @beat = wanted.clamp(0, @last_beat)
}

pub fn clear() {
  seek(0)
  @latest = none
}

pub fn voice(sound: Sound) {
  if not @is_muted { Speaker.play(sound) }
}

pub fn toggle_sound() { @muting.set(not @is_muted) }

// Mute may have been pressed in another tab.
task hush_when_muted {
  run while @is_muted

  Speaker.hush()
}
