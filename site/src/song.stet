// What each howl should sound like, as plain numbers. speaker.stet turns them into sound.
import ./chorus { Chorus }
import ./grid { Spot, columns }
import ./huskies { Husky, Voice }
import ./valley { Beat, Howl, siren_length }

pub const beat_time = 400ms

// The siren tops out on A, which is in the dogs' scale.
const siren_pitch = 440.0

// How many points there are in each of a sound's curves.
const points = 96

// `pitches` is in hertz and `swell` goes from 0 to 1. Both are spread evenly over `seconds`.
pub data Sound {
  seconds: F64,
  pitches: List<F64>,
  swell: List<F64>,
  timbre: Timbre,
  // This goes from -1 on the left to 1 on the right.
  pan: F64 = 0.0,
}

// `harmonics` are the strengths of the pitch and its overtones. A vibrato's depth is in cents.
pub data Timbre { harmonics: List<F64>, vibrato_rate: F64, vibrato_depth: F64, volume: F64 }

fn timbre_of(voice: Voice) -> Timbre {
  (harmonics, vibrato_rate, vibrato_depth, volume): (List<F64>, F64, F64, F64) = match voice {
    :yip => ([1.0, 0.3, 0.12, 0.05], 8.0, 30.0, 0.55)
    :bright => ([1.0, 0.4, 0.2, 0.08, 0.03], 5.6, 14.0, 0.7)
    :warble => ([1.0, 0.5, 0.15, 0.08], 4.4, 55.0, 0.8)
    :mellow => ([1.0, 0.35, 0.1, 0.03], 4.8, 12.0, 0.95)
    :deep => ([1.0, 0.9, 0.6, 0.3, 0.14, 0.06], 4.0, 16.0, 1.2)
  }

  Timbre { harmonics, vibrato_rate, vibrato_depth, volume }
}

// All that starts on one beat. A dog takes up the note that set it off, and slides to its own.
pub fn sounds_on(chorus: Chorus, beat: Beat) -> List<Sound> {
  // After the siren's two horns, each howl has one sound, in its dog's voice and just as long.
  spec horns = if beat == 0 { 2 } else { 0 }
  spec starting = chorus.howls.filter(howl => howl.start == beat)
  claim result.size == horns + starting.size
  claim every i in 0..horns { identical(result[i].seconds, seconds_in(siren_length)) }
  claim every i, howl in starting { is_sound_of(result[horns + i], howl) }

  var sounds: List<Sound> = if beat == 0 { siren(chorus.valley.siren) } else { [] }
  for howl in chorus.howls.filter(howl => howl.start == beat) {
    heard = match howl.cause {
      :siren => siren_pitch
      :howl(cause) => chorus.howls[cause].kennel.husky.frequency()
    }

    sounds.push(Sound { ..cry(howl.kennel.husky, heard), pan: pan_of(howl.kennel.spot) })
  }

  sounds
}

spec fn is_sound_of(sound: Sound, howl: Howl) -> Bool {
  voice = howl.kennel.husky.voice
  identical(sound.seconds, seconds_in(voice.length))
    and identical(sound.timbre, timbre_of(voice))
    and identical(sound.pan, pan_of(howl.kennel.spot))
}

// A dog's howl by itself, so that the player can hear its voice.
pub fn greeting(husky: Husky) -> Sound {
  Sound { ..cry(husky, husky.frequency() * 0.75), seconds: 1.1 }
}

fn cry(husky: Husky, heard: F64) -> Sound {
  favorite = husky.frequency()
  scoop = octaves_below(heard, favorite)
  Sound {
    seconds: seconds_in(husky.voice.length),
    // It scoops up, holds its pitch, and sags by a whole tone as its breath runs out.
    pitches: curve(
      at => favorite * (2.0).pow(-scoop * (1.0 - ramp(at, 0.03, 0.3)) - ramp(at, 0.78, 1.0) / 6.0)
    ),
    swell: curve(at => ramp(at, 0.0, 0.16) * (1.0 - 0.25 * at) * (1.0 - ramp(at, 0.78, 1.0))),
    timbre: timbre_of(husky.voice),
  }
}

// A dog sings the note that it heard in its own range, which is the octave under its favorite.
fn octaves_below(heard: F64, favorite: F64) -> F64 {
  semitones = (12.0 * (favorite / heard).log2()).round().to_int_clamped(-48, 48)
  F64((semitones - 1).floor_mod(12) + 1) / 12.0
}

// An old siren has two horns, a minor third apart, which wind up and run down together.
fn siren(spot: Spot) -> List<Sound> {
  [siren_pitch, siren_pitch * 1.19].map(top => Sound {
    seconds: seconds_in(siren_length),
    pitches: curve(at => top * (0.35 + 0.65 * ramp(at, 0.0, 0.35) - 0.3 * ramp(at, 0.7, 1.0))),
    swell: curve(at => ramp(at, 0.0, 0.25) * (1.0 - ramp(at, 0.65, 1.0))),
    timbre: Timbre {
      harmonics: [1.0, 0.5, 0.5, 0.25, 0.2, 0.1],
      vibrato_rate: 11.0,
      vibrato_depth: 4.0,
      volume: 0.65,
    },
    pan: pan_of(spot),
  })
}

fn seconds_in(beats: Int) -> F64 { F64((beat_time * beats).ms()) / 1000.0 }

fn pan_of(spot: Spot) -> F64 { 0.8 * (2.0 * F64(spot.column) / F64(columns - 1) - 1.0) }

fn curve(value_at: fn(F64) -> F64) -> List<F64> {
  List.filled_by(points, i => value_at(F64(i) / F64(points - 1)))
}

// Eases from 0 at `from` to 1 at `to`.
fn ramp(at: F64, from: F64, to: F64) -> F64 {
  part = ((at - from) / (to - from)).clamp(0.0, 1.0)
  part * part * (3.0 - 2.0 * part)
}
