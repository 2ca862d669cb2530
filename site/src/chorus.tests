import random
import ./grid { Spot, all_spots, at, steps_by_walking }
import ./huskies { facts_about }
import ./land { Land, Terrain, carry_by_hand }

// An open valley whose siren is at the left end of row 4.
pub fn snowfield(dogs: [(Husky, Spot)]) -> Valley {
  kennels = dogs.map(((husky, spot)) => Kennel { husky, spot })
  Valley { land: Land(), siren: at(0, 4), kennels }
}

fn starts(valley: Valley) -> List<(Husky, Int)> {
  Chorus(valley).howls.map(howl => (howl.kennel.husky, Int(howl.start)))
}

expect starts(snowfield([])) == []

test "a dog starts when the sound just meets its threshold, and not a step further off" {
  expect starts(snowfield([(:otto, at(4, 4))])) == [(:otto, 4)]
  expect starts(snowfield([(:otto, at(5, 4))])) == []
}

test "a howl passes down a line, a beat for each step, and is traced back" {
  valley = snowfield([(:pip, at(13, 4)), (:otto, at(4, 4)), (:freya, at(9, 4))])
  expect starts(valley) == [(:otto, 4), (:freya, 9), (:pip, 13)]
  expect Chorus(valley).trace(2) == [2, 1, 0]
}

test "a shy dog joins two neighbors, but not one, even with the siren next door" {
  expect starts(snowfield([(:willow, at(1, 4)), (:tundra, at(2, 4))])) == [(:tundra, 2)]
  expect starts(snowfield([(:willow, at(1, 4)), (:tundra, at(2, 4)), (:maple, at(4, 4))]))
    == [(:tundra, 2), (:maple, 4), (:willow, 7)]
}

test "two neighbors who are loud enough, but not at once, leave a shy dog silent" {
  // Pip reaches Willow on beats 2 to 4, and Tundra from beat 5, or from beat 7.
  expect starts(snowfield([(:pip, at(1, 4)), (:willow, at(2, 4)), (:tundra, at(3, 4))])).size == 3
  expect starts(snowfield([(:pip, at(1, 4)), (:willow, at(2, 4)), (:tundra, at(4, 4))])).size == 2
}

test "across a long lake, two dogs answer each other as soon as they've rested, until dinner" {
  var valley = snowfield([(:nova, at(1, 4)), (:freya, at(8, 4))])
  for column in 2..8 { valley.land.set(at(column, 4), :ice) }
  valley.land.set(at(0, 3), :ridge)

  // Nova has rested by beat 17, when Freya's answer has been reaching her since beat 15.
  expect starts(valley)[..4] == [(:nova, 1), (:freya, 8), (:nova, 17), (:freya, 25)]
  expect Chorus(valley).howls.any(howl => howl.rested() > dinner_time)
}

// Who the last howl of a chorus names as its cause. None is the siren.
fn last_cause(dogs: [(Husky, Spot)]) -> (Husky, Husky?) {
  howls = Chorus(snowfield(dogs)).howls
  last = howls[howls.size - 1]
  (last.kennel.husky, if last.cause is :howl(i) { howls[i].kennel.husky } else { none })
}

test "a howl is traced to the loudest sound, whether that began first or last" {
  // Willow hears Tundra's 6 and then Maple's 3.
  expect last_cause([(:willow, at(1, 4)), (:tundra, at(2, 4)), (:maple, at(4, 4))])
    == (:willow, some(:tundra))

  // She hears Maple's 3 and then Tundra's 6.
  expect last_cause([(:maple, at(1, 4)), (:willow, at(4, 4)), (:tundra, at(5, 4))])
    == (:willow, some(:tundra))
}

test "of sounds that are equally loud, a howl is traced to the one that began first" {
  // Kodiak hears 2 from the siren and 2 from Nova.
  expect last_cause([(:nova, at(2, 4)), (:kodiak, at(5, 4))]) == (:kodiak, none)

  // Willow hears 4 from Sitka, who starts on beat 5, and 4 from Maple, who starts on beat 1.
  expect last_cause([(:sitka, at(5, 4)), (:willow, at(3, 4)), (:maple, at(1, 4))])
    == (:willow, some(:maple))
}

test "of two dogs who began together and are equally loud, the first in the valley's list is named" {
  expect last_cause([(:otto, at(1, 3)), (:willow, at(3, 4)), (:maple, at(1, 5))])
    == (:willow, some(:otto))
  expect last_cause([(:maple, at(1, 3)), (:willow, at(3, 4)), (:otto, at(1, 5))])
    == (:willow, some(:maple))
}

expect dinner_time == 96

// What has been posted to a dog for one beat.
data Mail { total: Int = 0, loudest: Int = 0, cause: Cause = :siren }

// This keeps a countdown for each dog, and posts each sound ahead to the beats when it will arrive.
// It's written from README.md, and shares no function or number with the code that it checks.
pub fn howls_by_post(valley: Valley) -> List<Howl> {
  var post = Map<(Husky, Int), Mail>(), countdown = Map<Husky, Int>(), howls = List<Howl>()
  from_siren = steps_by_walking(valley.siren)
  for kennel in valley.kennels.filter(kennel => facts_about(kennel.husky).threshold < 7) {
    steps = from_siren[kennel.spot]
    sound = carry_by_hand(valley.land, 7, valley.siren, kennel.spot, steps)
    for due in steps..steps + 6 {
      post[(kennel.husky, due)] = Mail { total: sound, loudest: sound }
    }
  }

  walks = valley.kennels.map(kennel => steps_by_walking(kennel.spot))
  for beat in 0..96 {
    for i, singer in valley.kennels {
      countdown.get_or_insert(singer.husky, 0) -= 1
      heard = post.get((singer.husky, beat)) else continue
      dog = facts_about(singer.husky)
      if countdown[singer.husky] > 0 or heard.total < dog.threshold { continue }
      countdown[singer.husky] = dog.length + dog.rest
      howls.push(Howl { kennel: singer, start: beat, cause: heard.cause })
      for other in valley.kennels {
        steps = walks[i][other.spot]
        sound = carry_by_hand(valley.land, dog.loudness, singer.spot, other.spot, steps)
        for due in beat + steps..beat + steps + dog.length {
          edit mail = post.get_or_insert((other.husky, due), Mail {})
          mail.total += sound
          if sound > mail.loudest {
            mail = Mail { total: mail.total, loudest: sound, cause: :howl(howls.size - 1) }
          }
        }
      }
    }
  }

  howls
}

// Whether this many dogs live in the valley, and each sings this often. It uses the plain model,
// and none of the code that judges a chorus.
pub fn all_sing(valley: Valley, dogs: Size, times: Int) -> Bool {
  howls = howls_by_post(valley)
  0 < valley.kennels.size == dogs
    and valley.kennels.all(kennel => howls.count(howl => howl.kennel == kennel) >= times)
}

test "a chorus matches a plain model" (siren: Spot, homes: [Spot; 16], ground: [(Spot, Terrain)]) {
  set_time_limit(120s)
  var valley = snowfield(List.filled_by(16, i => (Husky.all[i], homes[i])))
  valley.siren = siren
  for (spot, terrain) in ground { valley.land.set(spot, terrain) }
  expect Chorus(valley).howls == howls_by_post(valley)
}

// Generated lists leave most of the ground as snow, where sounds are short and choruses soon end.
test "it does so too where lakes, woods and ridges cover the valley" {
  var rng = random.new(each(0..24))
  mix: List<Terrain> = [:ice, :ice, :ice, :ice, :ice, :snow, :snow, :snow, :woods, :ridge]
  var spots = copy all_spots
  rng.shuffle(edit spots)
  var valley = snowfield(List.filled_by(16, i => (Husky.all[i], spots[i])))
  valley.siren = spots[16]
  for spot in spots[17..] { valley.land.set(spot, mix[rng.below(mix.size)]) }
  expect Chorus(valley).howls == howls_by_post(valley)
}
