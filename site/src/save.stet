// The game that's saved in the browser, which all of its tabs share.
//
// A friend's puzzle is in the row while it has a plan or a receipt, and no other file needs to know
// which. Plans are all under one key, and two tabs that write a key at the same moment lose one of
// the writes. So each puzzle also gets a key of its own, its receipt, which holds its rank in the
// row. A plan still counts, since an older save has no receipts, and there may be no room for one.
import storage
import widgets/toasts
import ./friends_puzzle
import ./friends_valley
import ./game
import ./level { Level }
import ./levels
import ./plan { Plan }
import ./progress { Progress }

const receipt_prefix = "opened/"

live slot = storage.slot("progress", Progress {}, on.outside_change: hear_other_tab())
live receipt_watch = storage.watch(receipt_prefix, on.outside_change: hear_other_tab())

// The ids of the puzzles that have receipts, by rank.
var receipts = read_receipts()

// This outlasts the unreadable save, which is replaced as soon as the player changes valleys.
var is_fresh_start = @slot.is_unreadable

pub live won = @slot.value.won

// The friends' valleys that the player has ever built in.
pub live friends_valleys = @slot.value.plans.keys().filter_map(id => friends_valley.from_id(id))

// The friends' puzzles that are in the row, in the order that they were opened.
pub live friends_puzzles =
  known_ids(@slot.value, @receipts).filter_map(id => friends_puzzle.from_id(id))

fn known_ids(progress: Progress, receipts: [Text]) -> List<Text> {
  claim every id: Text {
    result.has(id) == (receipts.has(id) or progress.plans.has(id))
  }

  progress.plans.keys().filter(id => not receipts.has(id)) + receipts
}

pub fn plan_of(level: Level) -> Plan { @slot.value.plan_of(level) }

pub fn is_changed(level: Level) -> Bool { plan_of(level) != level.first_plan() }

pub fn last_level() -> Level {
  id = @slot.value.last_level
  @friends_puzzles.first_where(puzzle => puzzle.id == id) else levels.find(id)
}

pub fn set_last_level(id: Text) { @slot.change(it => it.last_level = copy id) }

pub fn keep(id: Text, layout: Plan) { @slot.change(it => it.keep(id, layout)) }

pub fn award(id: Text) { @slot.change(it => it.award(id)) }

// A puzzle that's in the row already keeps its rank.
pub fn add_puzzle(id: Text) {
  if not @friends_puzzles.any(puzzle => puzzle.id == id) {
    write_receipt(id, (ranks().values().max() else 0) + 1)
  }

  @slot.change(it => it.welcome(id))
}

pub fn forget_puzzle(id: Text) {
  // The receipt goes first, or a tab that has just won the puzzle would award its prize again.
  write_receipt(id, none)
  @slot.change(it => it.forget(id))
}

fn hear_other_tab() {
  @receipts = read_receipts()
  game.follow_other_tab()
}

// With no rank, the receipt is removed.
fn write_receipt(id: Str, rank: Int?) {
  _ = Storage.set(:local, "{receipt_prefix}{id}", rank.map(number => Text("{number}")))
  @receipts = read_receipts()
}

// Puzzles that opened together may tie, and are then in the order of their keys.
fn read_receipts() -> List<Text> {
  rank_of = ranks()
  rank_of.keys().sorted_by(id => rank_of[id])
}

fn ranks() -> Map<Text, Int> {
  var found = Map<Text, Int>()
  for key in Storage.keys(:local) {
    id = key.strip_prefix(receipt_prefix) else continue

    // A receipt whose rank can't be read still counts.
    found[id] = Storage.get(:local, key)?.to_int() else 0
  }

  found
}

task report_fresh_start {
  run while @is_fresh_start

  // Unlike a plain toast, one with a button goes when its task stops.
  notice = "Your saved game couldn't be read, so this is a fresh start."
  _ = await toasts.show_with_button(notice, "OK", kind: :warning, duration: 0s)
}

pub fn end_fresh_start() { @is_fresh_start = false }
