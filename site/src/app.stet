import icons { Icon }
import widgets/tooltips
import ./board { Board }
import ./controls { Controls }
import ./game
import ./noon
import ./speaker { Speaker, WebSpeaker }
import ./tray { Tray }

with Speaker = WebSpeaker {}

view Page() {
  <div class="page dark">
    <header>
      <h1>"The Valley Howls Back"</h1>
      <div class="extras">
        <button
          class="ghost icon"
          aria-label="Mute"
          data-tip="Mute"
          aria-pressed={noon.is_muted}
          on.click={noon.toggle_sound()}
        >
          <Icon name={if noon.is_muted { icons.volume_x } else { icons.volume_2 }}/>
        </button>
      </div>
    </header>
    <main>
      <section class="story">
        <h2>{game.level.title}</h2>
        <p>{game.level.story}</p>
      </section>
      <div class="field">
        <div class="stage"><Board/></div>
        <Tray/>
      </div>
      <aside><Controls/></aside>
    </main>
    <tooltips.Tooltips/>
  </div>
}
