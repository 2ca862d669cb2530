import ./chorus { Chorus, dinner_time, howls_by_post }
import ./grid { Spot, at }
import ./land { Terrain }
import ./outcome
import ./plan { Piece, Placement, Plan }

// Each of these follows its level's hint.
pub fn solution(id: Str) -> List<(Piece, Spot)> {
  match id {
    "first-light" => [(:cabin(:freya), at(7, 2))]
    "deep-woods" => [(:cabin(:tundra), at(6, 2)), (:cabin(:nova), at(12, 4))]
    "long-lake" => [(:cabin(:pip), at(3, 9)), (:cabin(:nova), at(12, 6))]
    "shy-ones" => [(:cabin(:aspen), at(7, 1)), (:cabin(:otto), at(8, 8))]
    "three-passes" => [
      (:cabin(:nova), at(4, 2)), (:cabin(:bruno), at(8, 1)), (:cabin(:freya), at(13, 6)),
    ]
    "too-soon" => [(:ground(:woods), at(3, 6)), (:ground(:woods), at(4, 6))]
    "ghost" => [(:cabin(:nova), at(6, 1)), (:cabin(:otto), at(7, 1)), (:cabin(:tundra), at(10, 9))]
    "howls-back" => [(:ground(:woods), at(11, 4))]
    else => panic("a puzzle needs a solution")
  }
}

fn wins(level: Level, placements: [Placement]) -> Bool {
  plan = Plan(level.site(), placements)
  expect plan.placed == placements
  sung = Chorus(plan.valley())
  expect sung.howls == howls_by_post(sung.valley)
  is_won = outcome.is_won(sung, level.newcomers, level.times, dinner_time)
  expect level.is_won(sung, dinner_time) == is_won
  is_won
}

test "each puzzle can be won, and isn't won already" {
  level = puzzles[each(0..puzzles.size)]
  expect wins(level, solution(level.id).map(((piece, spot)) => Placement { piece, spot }))
  expect not wins(level, [])
}

// This is README.md's table: each puzzle's newcomers, its supplies, and how often a dog has to
// sing.
const terms: List<(Text, List<Husky>, List<(Terrain, Size)>, Int)> = [
  ("First Light", [:freya], [], 1),
  ("Deep Woods", [:tundra, :nova], [], 1),
  ("The Long Lake", [:pip, :nova], [], 1),
  ("The Shy Ones", [:aspen, :otto], [], 1),
  ("Behind the Ridge", [:bruno, :freya, :nova], [], 1),
  ("Too Soon", [], [(:woods, 2)], 1),
  ("Ghost", [:tundra, :otto, :nova], [(:ice, 2)], 1),
  ("The Valley Howls Back", [], [(:woods, 1), (:ridge, 1)], 2),
]

test "each puzzle offers just the pieces that README.md lists, and asks for as many howls" {
  expect puzzles.size == terms.size
  for i, level in puzzles {
    expect (level.title, level.site().newcomers, level.site().supplies, Int(level.times))
      == terms[i]
    expect not level.kind.is_open
  }
}

test "no dog lives in a puzzle twice" {
  site = puzzles[each(0..puzzles.size)].site()
  dogs = site.fixed.kennels.map(kennel => kennel.husky) + site.newcomers
  expect Set.of(dogs).size == dogs.size
}

test "Your Own Valley starts with all sixteen dogs in a round" {
  expect own_valley.site().fixed.kennels.is_empty()
  expect wins(Level { ..own_valley, times: 2 }, own_valley.first_placements())
}

test "a map is read a row at a time" {
  first = puzzles[0].site().fixed
  expect first.siren == at(1, 6)
  expect first.kennels[0].husky == :nova and first.kennels[0].spot == at(4, 2)
  expect [at(0, 0), at(2, 0), at(4, 0), at(7, 9)].map(spot => first.land.at(spot))
    == [:ridge, :woods, :snow, :ice]
}

expect Set.of((puzzles + [own_valley]).map(level => level.id)).size == 9
expect Set.of(Husky.all.map(husky => husky.label[0])).size == Husky.all.size
