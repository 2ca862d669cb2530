// Playing by keyboard.
import widgets/shortcuts { Command }
import ./game
import ./hand
import ./maker
import ./noon

pub type Shortcut = siren | undo | redo | mute | let_go | help

pub const commands: List<Command<Shortcut>> = [
  Command { id: :siren, label: "Sound the siren, or skip to the end", keys: "s" },
  Command { id: :undo, label: "Undo", keys: "mod+z" },
  Command { id: :redo, label: "Redo", keys: "mod+shift+z" },
  Command { id: :mute, label: "Mute", keys: "m" },
  Command { id: :let_go, label: "Let go of a piece, or stop making a puzzle", keys: "escape" },
  Command { id: :help, label: "How to play", keys: "?" },
]

var listener = shortcuts.Listener()
pub var shows_help = false

pub fn show_help(is_shown: Bool) { @shows_help = is_shown }

pub fn press_anywhere(event: KeyEvent) {
  match @listener.press(event, commands) else return {
    :siren => game.sound_or_skip()
    :undo => if not maker.is_on { game.undo() }
    :redo => if not maker.is_on { game.redo() }
    :mute => noon.toggle_sound()
    :let_go => if maker.is_on { maker.cancel() } else { hand.let_go() }
    :help => show_help(true)
  }
}

pub fn press_on_board(event: KeyEvent) {
  if event.ctrl or event.alt or event.meta { return }
  match event.key {
    "ArrowLeft" => hand.step_cursor(-1, 0)
    "ArrowRight" => hand.step_cursor(1, 0)
    "ArrowUp" => hand.step_cursor(0, -1)
    "ArrowDown" => hand.step_cursor(0, 1)
    "Enter" | " " => hand.tap(hand.tool)
    "Delete" | "Backspace" => hand.tap(:shovel)
    else => return
  }

  event.prevent_default()
}

// What a screen reader says as the cursor moves.
pub fn describe_cursor() -> Text {
  spot = hand.cursor else return ""
  kennel = hand.valley.kennels.first_where(kennel => kennel.spot == spot)
  ground = if spot == hand.valley.siren { "The siren" } else { hand.valley.land.at(spot).label }
  state = if hand.tool == :siren {
    ", moving the siren"
  } else if maker.is_marked(spot) {
    ", marked"
  } else {
    ""
  }

  "{kennel?.husky.label else ground}, row {spot.row + 1}, column {spot.column + 1}{state}"
}
