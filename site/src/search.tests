import ./chorus { howls_by_post }
import ./grid { all_spots }
import ./handover { Handover }
import ./huskies { Husky }
import ./land { Terrain, grounds }
import ./levels
import ./plan { Piece }
import ./postcard

// Leaves the friend the marked dogs, and just this ground.
fn giving(layout: Plan, marks: [Placement], given: [Terrain]) -> Handover {
  var chosen = Handover(marks)
  for terrain in grounds {
    while chosen.count(layout, terrain) > 0 { chosen.nudge(layout, terrain, :less) }
  }

  for terrain in given { chosen.nudge(layout, terrain, :more) }
  chosen
}

// This uses the plain model of a chorus, and none of the code that judges one.
fn all_sing(layout: Plan, times: Int) -> Bool {
  place = layout.valley()
  howls = howls_by_post(place)
  layout.homeless().is_empty()
    and place.kennels.all(kennel => howls.count(howl => howl.kennel == kennel) >= times)
}

// Everything in this stretch of row 4 is marked, but for the dogs who are to stay.
fn is_solved(row: Str, staying: [Husky], given: [Terrain]) -> Bool {
  sent = postcard.read("{"s".repeat(60)}{row.pad_end(105, fill: 's')}") else panic("it's readable")
  layout = sent.first_plan()
  marks = layout.placed.filter(it => not staying.any(husky => it.piece == :cabin(husky)))
  :unsolved(puzzle) =
    offer.judge(layout, giving(layout, marks, given), 1) else panic("it should need a search")
  all_sing(Plan(puzzle, await best_layout(puzzle, marks, 1)), 1)
}

test "the ground that matters is found among ground that doesn't" {
  expect await is_solved("iiiiixiiiiiiiiP", [:pip], [:ice, :ice, :ice])
  expect not await is_solved("iiiiixiiiiiiiiP", [:pip], [:ice, :ice, :woods])
}

test "dogs on both sides of the siren each keep what they need" {
  expect await is_solved("NiiiiiixiiiiiiP", [:nova, :pip], [:ice, :ice])
}

test "two dogs are both moved nearer, when there's no ice for them" {
  expect await is_solved("NiiiiiixiiiiiiP", [], [])
}

test "a tray of one piece gets a link just when some spot wins, marked or not" {
  set_time_limit(120s)
  var rng = random.new(1), seen = List<Text>()
  mix: List<Terrain> = [:ice, :ice, :ice, :ice, :ice, :ice, :woods, :ridge]
  while seen.size < 60 {
    var spots = copy all_spots
    rng.shuffle(edit spots)
    dogs = List.filled_by(2, i => Piece.cabin(Husky.all[6 * i + rng.below(6)]))
    pieces = dogs + List.filled_by(100, _ => Piece.ground(mix[rng.below(mix.size)]))
    placed = List.filled_by(pieces.size, i => Placement { piece: pieces[i], spot: spots[i] })
    layout = levels.open_valley.plan(placed, siren: spots[164])
    has_dog = rng.below(3) == 0
    marks = placed[if has_dog { 1 } else { 2 }..[4, 20][rng.below(2)]]
    chosen = giving(layout, marks, [mix[rng.below(mix.size)]][..if has_dog { 0 } else { 1 }])
    times: Times = 1 + rng.below(2)
    first = offer.judge(layout, chosen, times)
    :unsolved(puzzle) = first else continue
    piece = puzzle.pieces()[0]
    winning = all_spots.filter(spot => all_sing(Plan(puzzle, [Placement { piece, spot }]), times))
    last = offer.reconsider(first, await best_layout(puzzle, marks, times), times)
    expect last == if winning.is_empty() { first } else { :ready(puzzle) }
    is_marked = marks.any(mark => winning.has(mark.spot))
    seen.push(if winning.is_empty() { "none" } else if is_marked { "marked" } else { "elsewhere" })
  }

  expect Set.of(seen).size == 3
}
