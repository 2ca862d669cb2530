import ./chorus { snowfield }
import ./grid { at }

// Otto starts on beat 4 and Freya on beat 9. Yuki needs 3, and only 2 of Freya's 6 get to her.
fn two_of_three() -> Chorus {
  Chorus(snowfield([(:otto, at(4, 4)), (:freya, at(9, 4)), (:yuki, at(13, 4))]))
}

test "dogs are counted from the beat on which they start" {
  expect [3, 4, 8, 9, 50].map(beat => joined(two_of_three(), 1, beat)) == [0, 1, 1, 2, 2]
  expect joined(two_of_three(), 2, 50) == 0

  // Freya finishes on beat 15, and Yuki is 4 steps away.
  expect last_beat(two_of_three()) == 19
}

test "a silent dog's best moment is reported" {
  expect most_heard(two_of_three(), Kennel { husky: :yuki, spot: at(13, 4) }) == 2
}

test "that counts a sound which arrives after the last howl has ended" {
  willow = Kennel { husky: :willow, spot: at(8, 4) }
  var valley = snowfield([(:pip, at(1, 4)), (willow.husky, willow.spot)])
  for column in 2..8 { valley.land.set(at(column, 4), :ice) }

  // Pip's 4 gets there on beats 8 to 10.
  expect (last_beat(Chorus(valley)), most_heard(Chorus(valley), willow)) == (11, 4)
}

test "the siren is named among the voices that a dog heard" {
  sung = Chorus(snowfield([(:nova, at(2, 4)), (:kodiak, at(5, 4))]))
  expect voices(sung, sung.howls[1]) == [(none, 2), (some(:nova), 2)]
}

test "a dog is taken up with its howl until its rest is over" {
  expect [3, 4, 23, 24].map(beat => current_howl(two_of_three(), :otto, beat))
    == [none, some(0), some(0), none]
}

test "the prize needs every dog, including one who has no cabin" {
  pair = Chorus(snowfield([(:otto, at(4, 4)), (:freya, at(9, 4))]))
  expect is_won(pair, [:freya], 1, 9) and not is_won(pair, [:freya], 1, 8)
  expect not is_won(pair, [:freya, :pip], 1, 50)
  expect not is_won(pair, [], 2, 50)
  expect not is_won(two_of_three(), [], 1, 50)
  expect not is_won(Chorus(snowfield([])), [], 1, 50)
}
