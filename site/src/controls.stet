// The siren's button, and the count of who has joined.
import icons { Icon }
import ./game
import ./noon

pub view Controls() {
  <div class="controls">
    <button class="primary siren-button" on.click={game.sound_or_skip()}>
      if noon.is_playing {
        <Icon name={icons.skip_forward}/>
        "Skip to the end"
      } else {
        <Icon name={icons.megaphone}/>
        "Sound the siren"
      }
    </button>
    <p class="tally">
      <strong>"{game.joined} of {game.dog_count}"</strong>
      if game.level.times == 1 { " joined in" } else { " sang twice" }
    </p>
  </div>
}
