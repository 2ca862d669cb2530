// This is README.md's table of dogs. The puzzles, and the valleys that players have kept or shared,
// depend on these numbers.
pub data Facts {
  name: Text,
  pitch: Text,
  hertz: Int,
  threshold: Int,
  loudness: Int,
  length: Int,
  rest: Int,
}

table row_for(husky: Husky) -> (Str, Str, Int, Int, Int, Int, Int) {
  :bruno   => ("Bruno", "D3", 147, 3, 7, 9, 14)
  :tundra  => ("Tundra", "F3", 175, 2, 7, 9, 16)
  :kodiak  => ("Kodiak", "A3", 220, 4, 7, 9, 14)
  :maple   => ("Maple", "C4", 262, 2, 6, 8, 12)
  :juniper => ("Juniper", "D4", 294, 1, 6, 8, 12)
  :otto    => ("Otto", "F4", 349, 3, 6, 8, 12)
  :sitka   => ("Sitka", "G4", 392, 2, 6, 6, 11)
  :freya   => ("Freya", "A4", 440, 1, 6, 6, 11)
  :aspen   => ("Aspen", "A4", 440, 2, 5, 6, 10)
  :nova    => ("Nova", "C5", 523, 1, 5, 6, 10)
  :yuki    => ("Yuki", "D5", 587, 3, 5, 6, 10)
  :pip     => ("Pip", "F5", 698, 1, 5, 3, 15)
  :cricket => ("Cricket", "G5", 784, 2, 5, 3, 15)
  :willow  => ("Willow", "G4", 392, 7, 6, 8, 12)
  :hazel   => ("Hazel", "F4", 349, 8, 5, 6, 12)
  :ghost   => ("Ghost", "C4", 262, 13, 7, 9, 16)
}

pub fn facts_about(husky: Husky) -> Facts {
  (name, pitch, hertz, threshold, loudness, length, rest) = row_for(husky)
  Facts { name, pitch, hertz, threshold, loudness, length, rest }
}

test "each dog is as README.md says" {
  husky = each(Husky.all)
  expect facts_about(husky) == Facts {
    name: husky.label,
    pitch: husky.pitch_name(),
    hertz: husky.frequency().round().to_int_clamped(0, 20_000),
    threshold: husky.threshold,
    loudness: husky.voice.loudness,
    length: husky.voice.length,
    rest: husky.rest,
  }
}
