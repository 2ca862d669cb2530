// The level that's being played, and how the player is doing in it.
import router
import storage
import extra/undo { History }
import widgets/dialog
import widgets/toasts
import ./friends_puzzle
import ./friends_valley
import ./hand
import ./level { Level }
import ./levels
import ./maker
import ./noon
import ./outcome
import ./plan { Plan }
import ./progress { Progress }
import ./receipts

live saved = storage.slot("progress", Progress {}, on.outside_change: follow_other_tab())

// The puzzles that have receipts.
var opened = receipts.ids()
live other_receipts = storage.watch(receipts.prefix, on.outside_change: follow_other_tab())

// This outlasts the unreadable save, which is replaced as soon as the player changes valleys.
var is_fresh_start = @saved.is_unreadable

// The valley or the puzzle in the link that the page was opened by.
pub var received = friends_valley.read(router.query("valley") else "")
  else friends_puzzle.read(router.query("puzzle") else "")

pub var level = @received else @saved.value.last_played(@opened)
pub live layout = @saved.value.plan_of(@level)
var history = History<Plan>.new()

// The valley as this tab last left it, by which it can tell that another tab has changed it.
var last_seen = @layout

pub live won = @saved.value.won
pub live friends_valleys = find_friends_valleys()
pub live friends_puzzles = @saved.value.friends_puzzles(@opened)
pub live next_level = levels.after(@level.id)
pub live can_undo = @history.can_undo()
pub live can_redo = @history.can_redo()

pub live homeless = @layout.homeless().filter(husky => @level.expected().has(husky))
pub live dog_count = @layout.valley().kennels.size + @homeless.size

pub live joined = if noon.performance is some(sung) {
  outcome.joined(sung, @level.times, noon.beat)
} else {
  0
}

pub live is_won = noon.performance is some(sung) and @level.is_won(sung, noon.beat)

// A chorus is only ever judged, or shown, in the valley that it was sung in.
tested claim if noon.performance is some(sung) {
  sung.valley == @layout.valley() and sung.valley == hand.valley
}

// The prize and the tally agree, and nobody is still in the tray.
tested claim @is_won == (@dog_count > 0 and @joined == @dog_count)
tested claim if @is_won and not @level.kind.is_open { @layout.homeless().is_empty() }

task record_win {
  run while @is_won and not @level.kind.is_open and not @won.has(@level.id)

  id = @level.id
  @saved.change(it => it.award(id))
}

task keep_received_puzzle {
  puzzle = @received else return
  if puzzle.kind != :friends_puzzle { return }
  if not @friends_puzzles.has(puzzle) {
    receipts.add(puzzle.id)
    @opened = receipts.ids()
  }

  @saved.change(it => it.welcome(puzzle.id))
}

task report_unreadable_save {
  run while @is_fresh_start

  // Unlike a plain toast, one with a button goes when its task stops.
  notice = "Your saved game couldn't be read, so this is a fresh start."
  _ = await toasts.show_with_button(notice, "OK", kind: :warning, duration: 0s)
}

// The friends' valleys that the player has changed, the link's, and the one that's on show.
fn find_friends_valleys() -> List<Level> {
  var known = @saved.value.plans.keys().filter_map(id => friends_valley.from_id(id))
  if @received is some(sent) and sent.kind == :friends_valley and not known.has(sent) {
    known.push(sent)
  }

  known.filter(sent => is_changed(sent) or sent == @received or sent == @level)
}

pub fn is_changed(wanted: Level) -> Bool { @saved.value.plan_of(wanted) != wanted.first_plan() }

// Whether the address holds a link, even one that has been cut off partway through "puzzle".
pub fn has_link() -> Bool {
  query = router.url.cut('?').1 else ""
  router.query("valley") is not none
    or router.query("puzzle") is not none
    or (not query.is_empty() and "puzzle".starts_with(query))
}

pub fn visit(wanted: Level) {
  if wanted.id == @level.id { return }
  maker.stop()
  @level = wanted
  if wanted.kind != :friends_valley { @saved.change(it => it.last_level = copy wanted.id) }

  // Otherwise a reload would go back to the link's valley.
  if has_link() { router.replace("?") }
  start_afresh()
}

// Undo would otherwise erase what another tab has built, and a move or a reload would bring back a
// puzzle that it has forgotten.
fn follow_other_tab() {
  @opened = receipts.ids()
  if @level.kind == :friends_puzzle and not @friends_puzzles.has(@level) {
    return visit(levels.own_valley)
  }

  if @layout != @last_seen { start_afresh() }
}

fn start_afresh() {
  hand.let_go()
  noon.clear()
  @history.clear()
  @last_seen = @layout
}

pub fn sound_or_skip() {
  if noon.is_playing { return noon.seek(noon.last_beat) }
  hand.let_go()
  noon.play(@layout.valley())
}

// Replaces the player's pieces and siren, as a step that can be undone.
pub fn build(built: Plan) {
  has_placed = built.placed.any(placement => not @layout.placed.has(placement))
  if has_placed or built.site.fixed.siren != @layout.site.fixed.siren { @is_fresh_start = false }
  @history.record(@layout)
  keep(built)
}

// A puzzle has few pieces, but an open valley may hold an evening's work.
pub action clear_all() {
  skip if running

  if @level.kind.is_open {
    detail = "All of its cabins, woods, ice and ridges will go."
    if not await agrees("Clear this valley?", detail, "Clear it") { return }
  }

  build(Plan(@layout.site, []))
}

pub action start_over() {
  skip if running

  detail = "Every change that you've made to it will go."
  if await agrees("Put this valley back as it was sent?", detail, "Put it back") {
    build(@level.first_plan())
  }
}

pub action forget_puzzle() {
  skip if running

  // Another tab can change the level that's on show while the question is up.
  id = @level.id
  detail = "It will leave the row, with your pieces and any prize. Its link will still work."
  if await agrees("Forget this puzzle?", detail, "Forget it") {
    visit(levels.own_valley)

    // The receipt goes first, or a tab that has just won the puzzle would award its prize again.
    receipts.remove(id)
    @opened = receipts.ids()
    @saved.change(it => it.forget(id))
  }
}

fn agrees(question: Str, detail: Str, accept: Str) -> Bool {
  await dialog.confirm(question, detail: detail, accept: accept, is_destructive: true)
}

pub fn undo() {
  var built = copy @layout
  if @history.undo(edit built) { keep(built) }
}

pub fn redo() {
  var built = copy @layout
  if @history.redo(edit built) { keep(built) }
}

fn keep(built: Plan) {
  hand.abandon()
  noon.clear()
  id = @level.id
  @saved.change(it => it.keep(id, built))
  @last_seen = built
}
