import ./grid { at }
import ./letters { write_valley }
import ./plan { Placement, Plan }
import ./valley { Valley }

// The code of a valley that's all snow, but for this stretch from the start of row 4. It has a
// link's letters: x for the siren, s for snow, i for ice, and a capital for a dog.
pub fn row_code(row: Str) -> Text { "s".repeat(60) + row.pad_end(105, fill: 's') }

pub fn row_plan(row: Str) -> Plan {
  (read(row_code(row)) else panic("it should be readable")).first_plan()
}

fn opened(sent: Level) -> Valley { Plan(sent.site(), sent.first_placements()).valley() }

test "any valley reads back as it was written" (placements: [Placement]) {
  sent = Plan(levels.own_valley.site(), placements).valley()
  expect opened(read(write_valley(sent)) else panic("it should be readable")) == sent
}

// Links that have been sent have to go on meaning the same valley.
test "a code has a letter for each spot, in reading order" {
  code = "siwrxB{"s".repeat(9)}W{"s".repeat(149)}"
  sent = opened(read(code) else panic("it should be readable"))
  expect List.filled_by(4, i => sent.land.at(at(i, 0))) == [:snow, :ice, :woods, :ridge]
  expect sent.siren == at(4, 0)
  expect sent.kennels.map(kennel => (kennel.husky, kennel.spot))
    == [(:bruno, at(5, 0)), (:willow, at(0, 1))]
  expect write_valley(sent) == code
}

test "each puzzle reads back as it was written" {
  sent = opened(levels.puzzles[each(0..levels.puzzles.size)])
  expect opened(read(write_valley(sent)) else panic("it should be readable")) == sent
}

test "a code is refused if it's cut short, has a strange letter, or hasn't just one siren" {
  snow = "s".repeat(164)
  expect read("x{snow}") is not none
  for code in [
    "",
    snow,
    "s{snow}",
    "xs{snow}",
    "xx{snow[1..]}",
    "xZ{snow[1..]}",
    "xé{snow[2..]}",
    "x {snow[1..]}",
  ] {
    expect read(code) is none
  }
}

test "a dog who's in a code twice gets one cabin" {
  expect opened(read("xBB{"s".repeat(162)}") else panic("it should be readable")).kennels.size == 1
}
