import icons { Icon }
import widgets/tooltips
import ./board { Board }
import ./card { Card }
import ./controls { Controls }
import ./game
import ./noon
import ./score { Score }
import ./speaker { Speaker, WebSpeaker }
import ./spotlight
import ./trail { Trail }
import ./tray { Tray }
import ./verdict { Verdict }
import ./weather { Weather }

with Speaker = WebSpeaker {}

view Page() {
  <div class="page dark">
    <header>
      <h1>"The Valley Howls Back"</h1>
      <Trail/>
      <div class="extras">
        <button
          class="ghost icon"
          aria-label="Mute"
          data-tip="Mute"
          aria-pressed={noon.is_muted}
          on.click={noon.toggle_sound()}
        >
          <Icon name={if noon.is_muted { icons.volume_x } else { icons.volume_2 }}/>
        </button>
      </div>
    </header>
    <main>
      <section class="story">
        <h2>{game.level.title}</h2>
        <p>{game.level.story}</p>
        if not game.level.hint.is_empty() {
          <details key={game.level.id}><summary>"Hint"</summary><p>{game.level.hint}</p></details>
        }
      </section>
      <div class="field">
        <div class="stage">
          <Board/>
          <Weather
            glow={if game.is_won { 1.0 } else { 0.5 * F64(game.joined) / F64(game.dog_count) }}
          />
        </div>
        <Tray/>
      </div>
      <aside>
        <div><Controls/><Verdict/></div>
        if noon.performance is some(sung) { <Score chorus={sung}/> }
        if spotlight.dog is some(husky) { <Card husky={husky} kennel={spotlight.kennel}/> }
      </aside>
    </main>
    <tooltips.Tooltips/>
  </div>
}
