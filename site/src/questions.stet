// The steps that could lose a player's work, and the question that each asks first.
import widgets/dialog
import ./game
import ./levels
import ./plan { Plan }
import ./save

// A puzzle has few pieces, but an open valley may hold an evening's work.
pub action clear_all() {
  skip if running

  if game.level.kind.is_open {
    detail = "All of its cabins, woods, ice and ridges will go."
    if not await agrees("Clear this valley?", detail, "Clear it") { return }
  }

  game.build(Plan(game.layout.site, []))
}

pub action put_back() {
  skip if running

  detail = "Every change that you've made to it will go."
  if await agrees("Put this valley back as it was sent?", detail, "Put it back") {
    game.build(game.level.first_plan())
  }
}

pub action forget_puzzle() {
  skip if running

  // Another tab can change the level that's on show while the question is up.
  id = game.level.id
  detail = "It will leave the row, with your pieces and any prize. Its link will still work."
  if await agrees("Forget this puzzle?", detail, "Forget it") {
    game.visit(levels.own_valley)
    save.forget_puzzle(id)
  }
}

fn agrees(question: Str, detail: Str, accept: Str) -> Bool {
  await dialog.confirm(question, detail: detail, accept: accept, is_destructive: true)
}
