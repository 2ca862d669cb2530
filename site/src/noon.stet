// Plays a chorus a beat at a time. The whole of it is worked out before the first beat.
import ./chorus { Chorus }
import ./outcome
import ./valley { Beat, Valley }

pub const beat_time = 400ms

// This is none until the siren is sounded, and again as soon as the valley changes.
pub var performance: Chorus? = none
pub var beat: Beat = 0

pub live last_beat = if @performance is some(sung) { outcome.last_beat(sung) } else { 0 }
pub live is_playing = play.running
pub live is_over = @performance is not none and @beat == @last_beat

pub action play(place: Valley) {
  restart if running

  @performance = Chorus(place)
  @beat = 0
  while @beat < @last_beat {
    await sleep(beat_time)
    @beat += 1
  }
}

// Stops playing, and shows the valley as it was on this beat.
pub fn seek(wanted: Int) {
  play.stop()
  @beat = wanted.clamp(0, @last_beat)
}

pub fn clear() {
  seek(0)
  @performance = none
}
