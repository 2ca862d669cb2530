// The level that's being played, and how the player is doing in it.
import router
import extra/undo { History }
import widgets/dialog
import ./friends_puzzle
import ./friends_valley
import ./hand
import ./level { Level }
import ./levels
import ./maker
import ./noon
import ./outcome
import ./plan { Plan }
import ./save

// The valley or the puzzle in the link that the page was opened by.
pub var received = friends_valley.read(router.query("valley") else "")
  else friends_puzzle.read(router.query("puzzle") else "")

pub var level = @received else save.last_level()
pub live layout = save.plan_of(@level)
var history = History<Plan>.new()

// The valley as this tab last left it, by which it can tell that another tab has changed it.
var last_seen = @layout

pub live friends_valleys = find_friends_valleys()
pub live next_level = levels.after(@level.id)
pub live can_undo = @history.can_undo()
pub live can_redo = @history.can_redo()

pub live homeless = @layout.homeless().filter(husky => @level.expected().has(husky))
pub live dog_count = @layout.valley().kennels.size + @homeless.size

pub live joined = if noon.performance is some(sung) {
  outcome.joined(sung, @level.times, noon.beat)
} else {
  0
}

pub live is_won = noon.performance is some(sung) and @level.is_won(sung, noon.beat)

// A chorus is only ever judged, or shown, in the valley that it was sung in.
tested claim if noon.performance is some(sung) {
  sung.valley == @layout.valley() and sung.valley == hand.valley
}

// The prize and the tally agree, and nobody is still in the tray.
tested claim @is_won == (@dog_count > 0 and @joined == @dog_count)
tested claim if @is_won and not @level.kind.is_open { @layout.homeless().is_empty() }

task record_win {
  run while @is_won and not @level.kind.is_open and not save.won.has(@level.id)

  save.award(@level.id)
}

task keep_received_puzzle {
  if @received is some(puzzle) and puzzle.kind == :friends_puzzle { save.add_puzzle(puzzle.id) }
}

// The friends' valleys that the player has changed, the link's, and the one that's on show.
fn find_friends_valleys() -> List<Level> {
  var known = copy save.friends_valleys
  if @received is some(sent) and sent.kind == :friends_valley and not known.has(sent) {
    known.push(sent)
  }

  known.filter(sent => save.is_changed(sent) or sent == @received or sent == @level)
}

// Whether the address holds a link, even one that has been cut off partway through "puzzle".
pub fn has_link() -> Bool {
  query = router.url.cut('?').1 else ""
  router.query("valley") is not none
    or router.query("puzzle") is not none
    or (not query.is_empty() and "puzzle".starts_with(query))
}

pub fn visit(wanted: Level) {
  if wanted.id == @level.id { return }
  maker.stop()
  @level = wanted
  if wanted.kind != :friends_valley { save.set_last_level(wanted.id) }

  // Otherwise a reload would go back to the link's valley.
  if has_link() { router.replace("?") }
  start_afresh()
}

// Undo would otherwise erase what another tab has built, and a move or a reload would bring back a
// puzzle that it has forgotten.
pub fn follow_other_tab() {
  if @level.kind == :friends_puzzle and not save.friends_puzzles.has(@level) {
    return visit(levels.own_valley)
  }

  if @layout != @last_seen { start_afresh() }
}

fn start_afresh() {
  hand.let_go()
  noon.clear()
  @history.clear()
  @last_seen = @layout
}

pub fn sound_or_skip() {
  if noon.is_playing { return noon.seek(noon.last_beat) }
  hand.let_go()
  noon.play(@layout.valley())
}

// Replaces the player's pieces and siren, as a step that can be undone.
pub fn build(built: Plan) {
  has_placed = built.placed.any(placement => not @layout.placed.has(placement))
  if has_placed or built.site.fixed.siren != @layout.site.fixed.siren { save.end_fresh_start() }
  @history.record(@layout)
  keep(built)
}

// A puzzle has few pieces, but an open valley may hold an evening's work.
pub action clear_all() {
  skip if running

  if @level.kind.is_open {
    detail = "All of its cabins, woods, ice and ridges will go."
    if not await agrees("Clear this valley?", detail, "Clear it") { return }
  }

  build(Plan(@layout.site, []))
}

pub action start_over() {
  skip if running

  detail = "Every change that you've made to it will go."
  if await agrees("Put this valley back as it was sent?", detail, "Put it back") {
    build(@level.first_plan())
  }
}

pub action forget_puzzle() {
  skip if running

  // Another tab can change the level that's on show while the question is up.
  id = @level.id
  detail = "It will leave the row, with your pieces and any prize. Its link will still work."
  if await agrees("Forget this puzzle?", detail, "Forget it") {
    visit(levels.own_valley)
    save.forget_puzzle(id)
  }
}

fn agrees(question: Str, detail: Str, accept: Str) -> Bool {
  await dialog.confirm(question, detail: detail, accept: accept, is_destructive: true)
}

pub fn undo() {
  var built = copy @layout
  if @history.undo(edit built) { keep(built) }
}

pub fn redo() {
  var built = copy @layout
  if @history.redo(edit built) { keep(built) }
}

fn keep(built: Plan) {
  hand.abandon()
  noon.clear()
  save.keep(@level.id, built)
  @last_seen = built
}
