// The pieces that the player can place, and the buttons that take moves back.
import icons { Icon }
import ./figures { Portrait }
import ./game
import ./hand
import ./handover { Nudge }
import ./land { Terrain, grounds }
import ./maker
import ./plan { Piece }
import ./questions
import ./scenery { Sample }

pub view Tray() {
  live pieces = game.layout.site.pieces()

  <div class="tray" class.crowded={@pieces.size > 8}>
    <div class="pieces" role="group" aria-label="Pieces">
      for piece in @pieces key piece { <PieceButton piece={piece}/> }
    </div>
    <div class="tools">
      <button
        class="ghost icon"
        aria-label="Undo"
        data-tip="Undo"
        disabled={not game.can_undo}
        on.click={game.undo()}
      >
        <Icon name={icons.undo_2}/>
      </button>
      <button
        class="ghost icon"
        aria-label="Redo"
        data-tip="Redo"
        disabled={not game.can_redo}
        on.click={game.redo()}
      >
        <Icon name={icons.redo_2}/>
      </button>
      <button
        class="ghost icon"
        aria-label="Shovel"
        data-tip="Shovel: clear your pieces away"
        aria-pressed={hand.tool == :shovel}
        on.click={hand.choose(:shovel)}
      >
        <Icon name={icons.shovel}/>
      </button>
      <button
        class="ghost icon"
        aria-label="Clear all"
        data-tip="Clear all your pieces"
        disabled={game.layout.placed.is_empty()}
        on.click={questions.clear_all()}
      >
        <Icon name={icons.trash_2}/>
      </button>
    </div>
  </div>
}

view PieceButton(piece: Piece) {
  live left = hand.draft.left(piece)

  <button
    class="plain piece"
    class.used={@left == 0}
    aria-label={piece.label()}
    aria-pressed={hand.tool == :piece(piece)}
    disabled={piece is :ground(_) and game.layout.left(piece) == 0}
    on.click={hand.click_in_tray(event, piece)}
    on.pointerdown={hand.press_in_tray(event, piece)}
    on.pointermove={hand.move(event)}
    on.pointerup={hand.release(event)}
    on.pointercancel={hand.notice_cancel(event)}
  >
    <PieceFace piece={piece} count={if game.level.kind.is_open { none } else { @left }}/>
  </button>
}

// This stands in for the player's own tray while they're making a puzzle.
pub view FriendsTray() {
  <div class="tray friends" class.crowded={maker.puzzle.newcomers.size > 5}>
    <p>
      "Your friend's tray" if maker.puzzle.pieces().is_empty() { " is empty." }
    </p>
    <ul class="pieces" aria-label="Your friend's tray">
      for husky in maker.puzzle.newcomers key husky {
        <li class="piece"><PieceFace piece={:cabin(husky)} count={none}/></li>
      }
      for terrain in grounds key terrain { <Supply terrain={terrain}/> }
    </ul>
  </div>
}

view Supply(terrain: Terrain) {
  live count = maker.puzzle.allowance(:ground(terrain))

  <li class="supply">
    <NudgeButton terrain={terrain} way={:less} count={@count}/>
    <div class="piece" class.none={@count == 0} aria-live="polite" aria-atomic="true">
      <PieceFace piece={:ground(terrain)} count={@count}/>
    </div>
    <NudgeButton terrain={terrain} way={:more} count={@count}/>
  </li>
}

view NudgeButton(terrain: Terrain, way: Nudge, count: Size) {
  <button
    class="ghost icon"
    aria-label="{way.label} {terrain.name}"
    disabled={not way.is_allowed(count)}
    on.click={maker.nudge(terrain, way)}
  >
    if way == :less { "−" } else { "+" }
  </button>
}

// Only ground shows its count.
view PieceFace(piece: Piece, count: Int?) {
  match piece {
    :cabin(husky) => <Portrait husky={husky}/>
    :ground(terrain) => <Sample terrain={terrain}/>
  }
  <span>{piece.label()}</span>
  if piece is :ground(_) and count is some(left) { <span class="left">"×{left}"</span> }
}
