// The valleys, in the order that they're played. letters.stet says what a map's symbols stand for.
import ./huskies { Husky }
import ./letters { read_drawing }
import ./level { Level, plenty }

// An id that's unknown gives the first puzzle.
pub fn find(id: Str) -> Level {
  (puzzles + [own_valley]).first_where(level => level.id == id) else puzzles[0]
}

// Your Own Valley follows the last puzzle.
pub fn after(id: Str) -> Level? {
  position = try puzzles.find_where(level => level.id == id)
  puzzles.get(position + 1) else own_valley
}

pub const puzzles: List<Level> = [
  Level {
    id: "first-light",
    title: "First Light",
    story: "The noon siren wakes Juniper, and Juniper wakes Nova, and there it stops. Give Freya "
      + "a cabin where she can pass the howl along.",
    hint: "Freya has to be near enough to hear Nova, and for Aspen to hear her. Try the gap "
      + "along the top.",
    newcomers: [:freya],
    map: read_drawing("""
      ^ ^ * * . . . . . . . * * ^ ^
       ^ * . . . . . . . . . . * * ^
      * . . . N . . . . . A . . . *
       . . . . . . * ^ ^ * . . . . .
      . . J . . * ^ ^ ^ ^ * . . . .
       . . . . * ^ ^ ^ ^ ^ . M . . .
      . ! . . ^ ^ ^ * ^ * * . . . .
       . . ^ ^ ^ * . . . . . . . . *
      ^ ^ ^ * . . . ~ ~ ~ . S . . *
       ^ P . . . T ~ ~ ~ ~ . . . * ^
      ^ * * . . . . ~ ~ . . * * ^ ^
      """),
  },
  Level {
    id: "deep-woods",
    title: "Deep Woods",
    story: "Pines swallow a howl three times as fast as open snow does. There are two gaps in "
      + "the chorus, and two very different voices to fill them.",
    hint: "Otto is hard to rouse, so the gap on his left needs Tundra's big voice, with no "
      + "trees in the way.",
    newcomers: [:tundra, :nova],
    map: read_drawing("""
      ^ ^ * * * . . . . * * * * ^ ^
       ^ * . . . . . . . . . * * * ^
      * . . . M * . . . . O . . * *
       * . . . . * * * * . . . . . *
      . ! . . * * * * * * * * . . .
       . . . * * * ^ ^ * * * * . . .
      * * * * * * ^ ^ ^ * * . . . *
       * * * * * * * * * * . . A . *
      ^ * . . . * . . * . . . . . *
       ^ . C . . . F . . . S . . * ^
      ^ * * . . * * . . * * * * ^ ^
      """),
  },
  Level {
    id: "long-lake",
    title: "The Long Lake",
    story: "Sound loses nothing over ice, so even a puppy can be heard on the far shore. Bruno "
      + "can hear the siren from there.",
    hint: "Kodiak and Yuki need their neighbors close by. Build each cabin next door to one of "
      + "them, with a view of the ice.",
    newcomers: [:pip, :nova],
    map: read_drawing("""
      ^ ^ * * . . . * * * . . * ^ ^
       ^ * . . . . . . * . . O . * ^
      * . . . ~ ~ ~ . . . ~ . . . *
       . . . ~ ~ ~ ~ ~ ~ ~ ~ . . . .
      . ! . . ~ ~ ~ ~ ~ ~ ~ ~ . * .
       . . . ~ ~ ~ ~ * ~ ~ ~ ~ . . .
      * * . . ~ ~ ~ * * ~ ~ ~ . K .
       ^ ^ * . ~ ~ ~ ~ ~ ~ ~ . . . *
      ^ ^ ^ ^ * . ~ ~ ~ ~ . . * * *
       ^ . Y . . . . . ~ . . . * * ^
      ^ * . . * * . . . . B . * ^ ^
      """),
  },
  Level {
    id: "shy-ones",
    title: "The Shy Ones",
    story: "No single voice will bring Willow or Hazel out. A shy dog needs several neighbors "
      + "singing at once, and their sounds add up.",
    hint: "Put one newcomer between Maple and Willow, and the other close to Hazel, where "
      + "Tundra can set it off.",
    newcomers: [:aspen, :otto],
    map: read_drawing("""
      ^ ^ * * . . . . . * * . * ^ ^
       ^ * . . . M . . . . . . . * ^
      * . . . . . . . W . . . . . *
       . . F . . * * . . . . N . . .
      . . . . * * ^ ^ . . . . . . .
       ! . . . * ^ ^ ^ * . * . . . *
      . . . . * * ^ ^ ^ * * . S . .
       . . . ^ ^ * * ^ * . . . . . .
      * ^ ^ ^ . . . . . . . . . . *
       ^ * . . P . . H . . T . . * ^
      ^ ^ * * . . . . . * * * * ^ ^
      """),
  },
  Level {
    id: "three-passes",
    title: "Behind the Ridge",
    story: "Nothing gets through a ridge, and sound only travels in straight lines. Lead the "
      + "howl through the passes and into the hollow.",
    hint: "Nova can take the pass by Juniper. Bruno can call from behind Aspen to Maple, which "
      + "leaves Freya for the pass on the right.",
    newcomers: [:bruno, :freya, :nova],
    map: read_drawing("""
      ^ ^ * . ^ . . . * . . . * ^ ^
       ^ . . . ^ . A . . . . . . . ^
      * . . . . . . . . ^ . M . . *
       . J . . ^ . ^ ^ ^ ^ . . . . .
      . . . . ^ ^ ^ * * ^ ^ ^ . ^ ^
       . . . ^ ^ * ~ ~ * ^ . . . . .
      . ! . . ^ . ~ ~ ~ . ^ . . . .
       . . . ^ . P . ~ . ^ . . . . *
      ^ ^ ^ ^ . . . . . . ^ . O . *
       ^ * . C . . . . S . . . . * ^
      ^ * . . . ^ * . . . ^ * * ^ ^
      """),
  },
  Level {
    id: "too-soon",
    title: "Too Soon",
    story: "Willow has plenty of neighbors, but they sing one after another, and then they rest. "
      + "Plant woods to hold somebody back.",
    hint: "Pip hears the siren and is worn out before Otto begins. Two woods in between would "
      + "let him sleep through it.",
    supplies: [(:woods, 2)],
    map: read_drawing("""
      ^ ^ * * . . . . . . * * * ^ ^
       ^ * . . . . . . . . . . * * ^
      * . . . . . . M . . . . . . *
       . . . F . * * * . . . . . . .
      . . . . * ^ ^ ^ ^ * S . . . .
       . . . . ^ ^ * ^ * . . . . N .
      * . ! . . . P . . . . . . . .
       . . . . . . . W . O . * * . *
      * . . * . . . . . . . * ^ * *
       ^ * * * * . . C . . * ^ ^ * ^
      ^ ^ * * ^ * . . . . * * ^ ^ ^
      """),
  },
  Level {
    id: "ghost",
    title: "Ghost",
    story: "Ghost lives alone on the island, and is the shyest dog of all. It takes three "
      + "voices, arriving together. You can flood a little more ice, too.",
    hint: "Gather Otto and Nova on the top shore, near Maple, where the ice carries all three. "
      + "Tundra can reach the dogs at the bottom.",
    newcomers: [:tundra, :otto, :nova],
    supplies: [(:ice, 2)],
    map: read_drawing("""
      ^ ^ * . . . * * . . . . * ^ ^
       ^ * . . . . . . . M . . . * ^
      * . F . . * * ~ * . . . . . *
       . . . . * ~ ~ ~ ~ * * . . . .
      . . . * ^ ~ ~ ~ ~ ~ * . A . .
       ! . . ^ ~ ~ ~ G ~ ~ ~ . . . *
      . . . * ^ ~ ~ ~ ~ ~ ^ ^ . . .
       . . ^ ^ * ~ ~ ~ ~ * ^ . . . .
      * ^ ^ . . . * ~ * * . . S . *
       ^ * . C . . . . . . . . . * ^
      ^ ^ * . . * * . . Y . * * ^ ^
      """),
  },
  Level {
    id: "howls-back",
    title: "The Valley Howls Back",
    story: "Everyone joins in here, but howls that meet head-on die out. Keep one running the "
      + "same way round, until every dog has sung twice.",
    hint: "Tundra's big voice sets Sitka off a second time, and that howl runs the wrong way. "
      + "Put something in between them.",
    supplies: [(:woods, 1), (:ridge, 1)],
    times: 2,
    map: read_drawing("""
      ^ ^ * * . . . . . . * * * ^ ^
       ^ * . . . M . . . S . . . * ^
      * . . . . . . * * . . . . . *
       . . J . . * ^ ^ ^ * . . N . .
      . . . . * ^ ^ ~ ^ ^ * . . . .
       ! . . . ^ ^ ~ ~ ^ ^ . . . . *
      . . . . * ^ ^ ~ ^ ^ * . T . .
       . . F . . * ^ ^ ^ * . . . . .
      * . . . . . . * * . . . . . *
       ^ * . . A . . B . . O . . * ^
      ^ ^ * * . . . . . . * * * ^ ^
      """),
  },
]

pub const own_valley = Level {
  id: "open",
  kind: :own_valley,
  title: "Your Own Valley",
  story: "Every husky is here, and all the ice, woods and ridges that you like. Move anything, "
    + "even the siren, and listen to what comes of it.",
  newcomers: Husky.all.map(husky => husky),
  supplies: [(:ice, plenty), (:woods, plenty), (:ridge, plenty)],
  map: read_drawing("""
      ^ ^ * * . . . . . . * * * ^ ^
       ^ * . . M . . . S . . . . * ^
      * . . . . . * * . . . . N . *
       . J . . * ^ ^ ~ ~ W . . . . .
      . . . . * ^ ~ ~ ~ ~ . * . P .
       ! . . . ^ ~ ~ G ~ ~ . K . . *
      . . . . * ^ ~ ~ ~ ~ . . . T .
       . F . . * ^ ~ ~ . H . . . . .
      * . . . . . * . . . . Y . C *
       ^ * . A . . B . . O . . . * ^
      ^ ^ * * . . . . . . * * * ^ ^
      """),
}
