// A settled valley, and the sound that reaches each spot of it on each beat.
import ./grid { Spot, distance }
import ./huskies { Beats, Husky }
import ./land { Land, Loudness }

pub const siren_loudness: Loudness = 7
pub const siren_length: Beats = 6

pub data Kennel { husky: Husky, spot: Spot }
pub data Valley { land: Land, siren: Spot, kennels: List<Kennel> }

// Beats are counted from noon, when the siren starts.
pub type Beat = Int where it >= 0

// What set a howl off: the siren, or the howl at this position in the chorus.
pub type Cause = siren | howl(Size)

pub data Howl { kennel: Kennel, start: Beat, cause: Cause }

// The first beat after the howl.
pub fn Howl.end(self) -> Int { @start + @kennel.husky.voice.length }

// The first beat after the rest that follows the howl.
pub fn Howl.rested(self) -> Int { @end() + @kennel.husky.rest }

// Sound takes one beat for each step, whatever the ground.
fn is_arriving(from: Spot, to: Spot, start: Beat, length: Beats, beat: Beat) -> Bool {
  distance(from, to) <= beat - start < distance(from, to) + length
}

pub fn Valley.siren_sound(self, spot: Spot, beat: Beat) -> Int {
  spec delay = distance(@siren, spot)
  spec is_due = delay <= beat < delay + siren_length
  claim result == if is_due { @land.carry(siren_loudness, @siren, spot) } else { 0 }

  if not is_arriving(@siren, spot, 0, siren_length, beat) { return 0 }
  @land.carry(siren_loudness, @siren, spot)
}

pub fn Valley.howl_sound(self, howl: Howl, spot: Spot, beat: Beat) -> Int {
  spec delay = distance(howl.kennel.spot, spot)
  spec is_due = howl.start + delay <= beat < howl.start + delay + howl.kennel.husky.voice.length
  claim result
    == if is_due {
      @land.carry(howl.kennel.husky.voice.loudness, howl.kennel.spot, spot)
    } else {
      0
    }

  // Nothing is heard on the beat that it starts, so two dogs can never set each other off at once.
  claim if beat <= howl.start { result == 0 }

  voice = howl.kennel.husky.voice
  if not is_arriving(howl.kennel.spot, spot, howl.start, voice.length, beat) { return 0 }
  @land.carry(voice.loudness, howl.kennel.spot, spot)
}

// A shy dog hides from the siren, and answers only to other dogs.
pub fn Valley.siren_heard(self, listener: Kennel, beat: Beat) -> Int {
  claim result
    == if listener.husky is :willow | :hazel | :ghost {
      0
    } else {
      @siren_sound(listener.spot, beat)
    }

  if listener.husky.is_shy() { 0 } else { @siren_sound(listener.spot, beat) }
}

// All that a dog hears on one beat. Sounds that arrive together add up.
pub fn Valley.heard(self, howls: [Howl], listener: Kennel, beat: Beat) -> Int {
  @siren_heard(listener, beat) + howls.sum(howl => @howl_sound(howl, listener.spot, beat))
}
