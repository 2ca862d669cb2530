// The score's slider. It moves as soon as a finger lands, so a pinch or a canceled touch has to
// put the chorus back.
import ./noon
import ./valley { Beat }

type Finger = away | landed | sliding(from: Beat, was_playing: Bool) | taken_back

var finger = Finger.away

pub fn touch() { @finger = :landed }

// A new slider calls this too, since the last one may have gone while a finger was on it.
pub fn lift() { @finger = :away }

pub fn slide(beat: Int) {
  if @finger == :taken_back { return }
  if @finger == :landed { @finger = :sliding(noon.beat, noon.is_playing) }
  noon.seek(beat)
}

pub fn take_back() {
  if @finger is :sliding(from, was_playing) {
    noon.seek(from)
    if was_playing { noon.carry_on() }
  }

  if @finger != :away { @finger = :taken_back }
}
