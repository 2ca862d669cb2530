// The level that's being played, how the player is doing in it, and Undo.
import extra/undo { History }
import ./address
import ./hand
import ./level { Level }
import ./levels
import ./maker
import ./noon
import ./outcome
import ./plan { Plan }
import ./save

pub var level = address.linked_level else save.last_level()
pub live layout = save.plan_of(@level)
var history = History<Plan>.new()

// The valley as this tab last left it, by which it can tell that another tab has changed it.
var last_seen = @layout

pub live next_level = levels.after(@level.id)
pub live can_undo = @history.can_undo()
pub live can_redo = @history.can_redo()

pub live homeless = @layout.homeless().filter(husky => @level.expected().has(husky))
pub live dog_count = @layout.valley().kennels.size + @homeless.size

pub live joined = if noon.performance is some(sung) {
  outcome.joined(sung, @level.times, noon.beat)
} else {
  0
}

pub live is_won = noon.performance is some(sung) and @level.is_won(sung, noon.beat)

// A chorus is only ever judged, or shown, in the valley that it was sung in.
tested claim if noon.performance is some(sung) {
  sung.valley == @layout.valley() and sung.valley == hand.valley
}

// The prize and the tally agree, and nobody is still in the tray.
tested claim @is_won == (@dog_count > 0 and @joined == @dog_count)
tested claim if @is_won and not @level.kind.is_open { @layout.homeless().is_empty() }

task record_win {
  run while @is_won and not @level.kind.is_open and not save.won.has(@level.id)

  save.award(@level.id)
}

pub fn visit(wanted: Level) {
  if wanted.id == @level.id { return }
  maker.stop()
  @level = wanted
  if wanted.kind != :friends_valley { save.set_last_level(wanted.id) }
  address.drop_link()
  start_afresh()
}

// Undo would otherwise erase what another tab has built, and a move or a reload would bring back a
// puzzle that it has forgotten.
pub fn follow_other_tab() {
  if @level.kind == :friends_puzzle and not save.friends_puzzles.has(@level) {
    return visit(levels.own_valley)
  }

  if @layout != @last_seen { start_afresh() }
}

fn start_afresh() {
  hand.let_go()
  noon.clear()
  @history.clear()
  @last_seen = @layout
}

pub fn sound_or_skip() {
  if noon.is_playing { return noon.seek(noon.last_beat) }
  hand.let_go()
  noon.play(@layout.valley())
}

// Replaces the player's pieces and siren, as a step that can be undone.
pub fn build(built: Plan) {
  has_placed = built.placed.any(placement => not @layout.placed.has(placement))
  if has_placed or built.site.fixed.siren != @layout.site.fixed.siren { save.end_fresh_start() }
  @history.record(@layout)
  keep(built)
}

pub fn undo() {
  var built = copy @layout
  if @history.undo(edit built) { keep(built) }
}

pub fn redo() {
  var built = copy @layout
  if @history.redo(edit built) { keep(built) }
}

fn keep(built: Plan) {
  hand.abandon_gesture()
  noon.clear()
  save.keep(@level.id, built)
  @last_seen = built
}
