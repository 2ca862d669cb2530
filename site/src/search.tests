import ./chorus { all_sing }
import ./friends_valley { row_plan }
import ./grid { all_spots }
import ./handover { with_counts }
import ./huskies { Husky }
import ./land { Terrain, grounds }
import ./levels
import ./plan { Piece }

// Everything in this stretch of row 4 is marked, but for the dogs who are to stay. The friend gets
// the marked dogs, and this much ice, woods and ridge.
fn is_solved(row: Str, staying: [Husky], counts: [Int]) -> Bool {
  layout = row_plan(row)
  marks = layout.placed.filter(it => not staying.any(husky => it.piece == :cabin(husky)))
  :unsolved(puzzle) =
    offer.judge(layout, with_counts(layout, marks, counts), 1) else panic("it should need a search")
  answer = Plan(puzzle, await best_layout(puzzle, marks, 1))
  all_sing(answer.valley(), layout.valley().kennels.size, 1)
}

test "the ground that matters is found among ground that doesn't" {
  expect await is_solved("iiiiixiiiiiiiiP", [:pip], [3, 0, 0])
  expect not await is_solved("iiiiixiiiiiiiiP", [:pip], [2, 1, 0])
}

test "dogs on both sides of the siren each keep what they need" {
  expect await is_solved("NiiiiiixiiiiiiP", [:nova, :pip], [2, 0, 0])
}

test "two dogs are both moved nearer, when there's no ice for them" {
  expect await is_solved("NiiiiiixiiiiiiP", [], [0, 0, 0])
}

test "a tray of one piece gets a link just when some spot wins, marked or not" {
  set_time_limit(120s)
  var rng = random.new(1), seen = List<Text>()
  mix: List<Terrain> = [:ice, :ice, :ice, :ice, :ice, :ice, :woods, :ridge]
  while seen.size < 60 {
    var spots = copy all_spots
    rng.shuffle(edit spots)
    dogs = List.filled_by(2, i => Piece.cabin(Husky.all[6 * i + rng.below(6)]))
    pieces = dogs + List.filled_by(100, _ => Piece.ground(mix[rng.below(mix.size)]))
    placed = List.filled_by(pieces.size, i => Placement { piece: pieces[i], spot: spots[i] })
    layout = levels.own_valley.plan(placed, siren: spots[164])
    has_dog = rng.below(3) == 0
    marks = placed[if has_dog { 1 } else { 2 }..[4, 20][rng.below(2)]]
    given = mix[rng.below(mix.size)]
    counts = grounds.map(terrain => if terrain == given and not has_dog { 1 } else { 0 })
    chosen = with_counts(layout, marks, counts)
    times: Times = 1 + rng.below(2)
    first = offer.judge(layout, chosen, times)
    :unsolved(puzzle) = first else continue
    piece = puzzle.pieces()[0]
    winning = all_spots.filter(
      spot => all_sing(Plan(puzzle, [Placement { piece, spot }]).valley(), dogs.size, times)
    )
    last = offer.reconsider(first, await best_layout(puzzle, marks, times), times)
    expect last == if winning.is_empty() { first } else { :ready(puzzle) }
    is_marked = marks.any(mark => winning.has(mark.spot))
    seen.push(if winning.is_empty() { "none" } else if is_marked { "marked" } else { "elsewhere" })
  }

  expect Set.of(seen).size == 3
}
