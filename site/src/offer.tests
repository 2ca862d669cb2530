import random
import ./chorus { all_sing }
import ./friends_valley { row_plan }
import ./grid { at }
import ./handover { with_counts }
import ./huskies
import ./land { Terrain }
import ./levels

fn own_plan() -> Plan { levels.own_valley.first_plan() }

fn marks_on(layout: Plan, spots: [Spot]) -> List<Placement> {
  layout.placed.filter(placement => spots.has(placement.spot))
}

test "the spots that win are counted" {
  (spot, times, winning): (Spot, Times, Size) =
    each((at(4, 1), 1, 13), (at(11, 8), 1, 88), (at(11, 8), 2, 42))
  :ready(puzzle) = judge(own_plan(), Handover(marks_on(own_plan(), [spot])), times)
    else panic("it should be ready")
  free = free_spots(puzzle)
  expect (free.count(it => wins_on(puzzle, it, times)), free.size) == (winning, 88)
}

fn the_lake() -> Plan { row_plan("xiiiiiiiiP") }

test "the first reason that applies is given" {
  lake = the_lake()
  expect judge(lake, Handover(), 2) == :unmarked
  expect judge(lake, Handover(lake.placed[..5]), 1) == :wins_already
  expect judge(lake, Handover(lake.placed[..5]), 2) is :falls_short(_)
  expect judge(lake, Handover(lake.placed[..6]), 1) is :ready(_)

  // Without her the valley is empty, which wins nothing.
  expect judge(lake, Handover(lake.placed[8..]), 1) is :ready(_)
}

// Pip needs three of the lake's eight spots to be ice.
test "the counts don't change the first three reasons, and too little ground is never ready" {
  lake = the_lake()
  (five, seven) = (lake.placed[..5], lake.placed[..7])
  any_counts = each([0, 0, 0], [1, 0, 0], [20, 20, 20])
  expect judge(lake, with_counts(lake, [], any_counts), 1) == :unmarked
  expect judge(lake, with_counts(lake, five, any_counts), 2) is :falls_short(_)
  expect judge(lake, with_counts(lake, five, any_counts), 1) == :wins_already
  expect judge(lake, with_counts(lake, seven, [0, 0, 0]), 1) == :empty_tray
  expect judge(lake, with_counts(lake, seven, [1, 0, 0]), 1) is :unsolved(_)
  expect judge(lake, with_counts(lake, seven, [1, 20, 20]), 1) is :unsolved(_)
  expect judge(lake, with_counts(lake, seven, [2, 0, 0]), 1) is :ready(_)
}

test "a link opens with just the counts, the marked dogs, and bare snow where the marks were" (
  picks: [Bool],
  ice: u8,
  woods: u8,
  ridge: u8,
) {
  layout = own_plan()
  marks = layout.placed.filter(it => picks.get(it.spot.index() % max(picks.size, 1)) == true)
  counts = [ice, woods, ridge].map(count => max(0, Int(count) % 26 - 5))
  dogs = marks.map(mark => mark.piece).filter(piece => piece is :cabin(_))
  code = friends_puzzle.write(puzzle_from(layout, with_counts(layout, marks, counts)), 1, "")
  if dogs.is_empty() and counts == [0, 0, 0] { return }
  opened = (friends_puzzle.read(code) else panic("it should be readable")).first_plan()
  for i, terrain in grounds {
    expect opened.left(:ground(terrain)) == counts[i]
    expect opened.site.pieces().has(:ground(terrain)) == (counts[i] > 0)
  }

  expect opened.site.newcomers == Husky.all.filter(husky => dogs.has(:cabin(husky)))
  expect opened.site.piece_count() == dogs.size + counts.sum()
  expect layout.placed.all(it => opened.is_free(it.spot) == marks.has(it))
}

test "a mark whose piece has gone hands nothing over" {
  marks = marks_on(own_plan(), [at(4, 1)])
  var changed = own_plan()
  changed.clear(at(4, 1))
  expect changed.place(:ground(:ice), at(4, 1)) and judge(changed, Handover(marks), 1) == :unmarked
}

test "the marked pieces, put back, make the whole valley" (
  placements: [Placement],
  siren: Spot,
  picks: [Bool],
) {
  layout = levels.own_valley.plan(placements, siren: siren)
  marks = layout.placed.filter(it => picks.get(it.spot.index() % max(picks.size, 1)) == true)
  solved = Plan(puzzle_from(layout, Handover(marks)), marks)
  expect solved.placed == marks and solved.valley() == layout.valley()
  expect solved.site.pieces().all(piece => solved.left(piece) == 0)
}

test "where the marked pieces stood makes no difference to the link" (seed: u8) {
  var rng = random.new(seed), pieces = copy own_plan().placed
  rng.shuffle(edit pieces)
  count = 1 + rng.below(pieces.size)
  (marks, rest) = (pieces[..count], pieces[count..])
  var spots = all_spots.filter(spot => spot != at(0, 5) and not rest.any(it => it.spot == spot))
  rng.shuffle(edit spots)
  moved = List.filled_by(count, i => Placement { ..marks[i], spot: spots[i] })
  other = levels.own_valley.plan(moved + rest)
  expect friends_puzzle.write(puzzle_from(other, Handover(moved)), 1, "")
    == friends_puzzle.write(puzzle_from(own_plan(), Handover(marks)), 1, "")
}

test "a link is offered just for a valley that wins, and opens a puzzle that needs solving" {
  set_time_limit(120s)
  var rng = random.new(1), seen = Set<Text>()
  mix: List<Terrain> = [:ice, :ice, :ice, :ice, :ice, :ice, :woods, :ridge]
  for _ in 0..60 {
    var spots = copy all_spots
    rng.shuffle(edit spots)
    dogs = List.filled_by(rng.below(4), i => plan.Piece.cabin(huskies.Husky.all[3 * i + 1]))
    pieces = dogs + List.filled_by(140, _ => plan.Piece.ground(mix[rng.below(mix.size)]))
    placed = List.filled_by(pieces.size, i => Placement { piece: pieces[i], spot: spots[i] })
    layout = levels.own_valley.plan(placed, siren: spots[164])
    marks = placed[rng.below(4)..][..[0, 1, 5, 100][rng.below(4)]]
    times: Times = 1 + rng.below(2)
    rest = levels.own_valley.plan(placed.filter(it => not marks.has(it)), siren: spots[164])
    (is_whole_won, is_rest_won) =
      (all_sing(layout.valley(), dogs.size, times), all_sing(rest.valley(), dogs.size, times))
    match judge(layout, Handover(marks), times) {
      :unmarked => expect marks.is_empty()
      :falls_short(sung) => {
        expect not marks.is_empty() and not is_whole_won and sung.valley == layout.valley()
        seen.add("short")
      }
      :wins_already => {
        expect not marks.is_empty() and is_whole_won and is_rest_won
        seen.add("already")
      }
      :empty_tray | :unsolved(_) => panic("the tray has all that's marked")
      :ready(puzzle) => {
        expect is_whole_won and not is_rest_won
        opened = friends_puzzle.read(friends_puzzle.write(puzzle, times, ""))
          else panic("it should be readable")
        expect opened.is_won(Chorus(opened.plan(marks).valley()), dinner_time)
        expect not opened.is_won(Chorus(opened.first_plan().valley()), dinner_time)
        seen.add("ready")
      }
    }
  }

  expect seen.size == 3
}
