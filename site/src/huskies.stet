// The huskies who may come to live in the valley.
import json { Json }
import ./land { Loudness, loudest }

pub type Beats = Int where 1 <= it <= 16
pub type Threshold = Int where 1 <= it <= 16

// `length` is how many beats a howl lasts.
pub table Voice | label: Str       | loudness: Loudness | length: Beats {
  yip           | "puppy's yip"    | 5                  | 3
  bright        | "bright voice"   | 5                  | 6
  warble        | "warbling voice" | 6                  | 6
  mellow        | "mellow voice"   | 6                  | 8
  deep          | "deep voice"     | 7                  | 9
}

// The notes are those of one pentatonic scale, so any of them sound well together.
pub table Note | letter: Str | semitones_above_c: Int {
  c            | "C"         | 0
  d            | "D"         | 2
  f            | "F"         | 5
  g            | "G"         | 7
  a            | "A"         | 9
}

// `note` and `octave` are the dog's favorite pitch, and `rest` is the count of beats for which it
// keeps quiet after a howl.
pub table Husky | label: Str | voice: Voice | note: Note | octave: Int | threshold: Threshold
    | rest: Beats {
  bruno   | "Bruno"   | :deep   | :d | 3 | 3  | 14
  tundra  | "Tundra"  | :deep   | :f | 3 | 2  | 16
  kodiak  | "Kodiak"  | :deep   | :a | 3 | 4  | 14
  maple   | "Maple"   | :mellow | :c | 4 | 2  | 12
  juniper | "Juniper" | :mellow | :d | 4 | 1  | 12
  otto    | "Otto"    | :mellow | :f | 4 | 3  | 12
  sitka   | "Sitka"   | :warble | :g | 4 | 2  | 11
  freya   | "Freya"   | :warble | :a | 4 | 1  | 11
  aspen   | "Aspen"   | :bright | :a | 4 | 2  | 10
  nova    | "Nova"    | :bright | :c | 5 | 1  | 10
  yuki    | "Yuki"    | :bright | :d | 5 | 3  | 10
  pip     | "Pip"     | :yip    | :f | 5 | 1  | 15
  cricket | "Cricket" | :yip    | :g | 5 | 2  | 15
  willow  | "Willow"  | :mellow | :g | 4 | 7  | 12
  hazel   | "Hazel"   | :bright | :f | 4 | 8  | 12
  ghost   | "Ghost"   | :deep   | :c | 4 | 13 | 16
}

pub Husky is Json

// A shy dog's threshold is more than any one voice can bring to its door.
pub fn Husky.is_shy(self) -> Bool { @threshold >= loudest }

pub fn Husky.pitch_name(self) -> Text { "{@note.letter}{@octave}" }

// The favorite pitch in hertz.
pub fn Husky.frequency(self) -> F64 {
  semitones_above_a4 = (@octave - 4) * 12 + @note.semitones_above_c - 9
  440.0 * (2.0).pow(F64(semitones_above_a4) / 12.0)
}

expect Husky.all.filter(husky => husky.is_shy()) == [:willow, :hazel, :ghost]
expect Husky.freya.pitch_name() == "A4" and Husky.freya.frequency() == 440.0
expect Husky.maple.frequency().to_fixed(1) == "261.6"
expect Husky.bruno.frequency().to_fixed(1) == "146.8"
