// The whole page, and how its parts are laid out.
import browser
import icons { Icon }
import widgets/dialog
import widgets/toasts
import widgets/tooltips
import ./board { Board }
import ./card { Card }
import ./controls { Controls }
import ./game
import ./hand
import ./help { Help, Legend }
import ./keys
import ./level_row { LevelRow }
import ./maker
import ./noon
import ./questions
import ./save
import ./score { Score }
import ./scroll
import ./share { ShareButton }
import ./slider
import ./speaker { Speaker, WebSpeaker }
import ./spotlight
import ./tray { FriendsTray, Tray }
import ./verdict { Verdict }
import ./weather { Weather }
import ./workshop { Workshop }

with Speaker = WebSpeaker {}

// No sound can go around the mute button.
claim never uses Speaker.play except [noon.voice]

// The browser cancels only the pinches that zoom. One that has a finger on the tray or the slider
// doesn't, and nor does one whose first finger had begun to drag.
fn notice_pinch(event: BasicEvent) {
  if browser.event_of(event.handle)?.as<TouchEvent>() is some(touch) and touch.touches.size > 1 {
    hand.cancel_press()
    slider.take_back()
  }
}

view Page() {
  <div
    class="page"
    style.min-height="{scroll.least_height}px"
    on.keydown={keys.press_anywhere(event)}
    on.touchmove={notice_pinch(event)}
  >
    <header>
      <h1>"The Valley Howls Back"</h1>
      <LevelRow/>
      <div class="extras">
        <ShareButton/>
        <button
          class="ghost icon"
          aria-label="Mute"
          data-tip="Mute"
          aria-pressed={noon.is_muted}
          on.click={noon.toggle_sound()}
        >
          <Icon name={if noon.is_muted { icons.volume_x } else { icons.volume_2 }}/>
        </button>
        <button
          class="ghost icon"
          aria-label="How to play"
          data-tip="How to play"
          on.click={keys.show_help(true)}
        >
          <Icon name={icons.circle_question_mark}/>
        </button>
      </div>
    </header>
    <main>
      <section class="story">
        <h2>{game.level.title}</h2>
        if maker.is_on {
          <p>
            "Mark the cabins and the ground that your friend will have to place. "
            "Choose a piece again to unmark it. Your valley stays as it is."
          </p>
        } else {
          <Story/>
        }
      </section>
      // Undo and the tray's other buttons can shorten the page too.
      <div class="field" on.pointerdown={scroll.hold()}>
        <div class="stage">
          <Board/>
          <Weather
            glow={
              if game.is_won { 1.0 } else { 0.5 * F64(game.joined) / F64(max(game.dog_count, 1)) }
            }
          />
        </div>
        if maker.is_on { <FriendsTray/> } else { <Tray/> }
      </div>
      <aside>
        if maker.is_on { <Workshop/> }
        <div><Controls/><Verdict/></div>
        if noon.performance is some(sung) { <Score chorus={sung}/> }
        if spotlight.dog is some(husky) { <Card husky={husky} kennel={spotlight.kennel}/> }
        if noon.performance is none { <Legend/> }
      </aside>
    </main>
    if keys.shows_help { <Help on.close={keys.show_help(false)}/> }
    <dialog.ConfirmDialog/>
    <toasts.ToastList/>
    <tooltips.Tooltips/>
  </div>
}

view Story() {
  <p>{game.level.story}</p>
  if not game.level.hint.is_empty() {
    <details key={game.level.id}><summary>"Hint"</summary><p>{game.level.hint}</p></details>
  }
  if game.level.kind.is_open {
    <div class="row">
      <button id="make-puzzle" on.click={maker.start()}>"Make a puzzle"</button>
      if game.level.kind == :friends_valley {
        <button disabled={not save.is_changed(game.level)} on.click={questions.put_back()}>
          "Put it back as it was sent"
        </button>
      }
    </div>
  }
  if game.level.kind == :friends_puzzle {
    <button on.click={questions.forget_puzzle()}>"Forget this puzzle"</button>
  }
}
