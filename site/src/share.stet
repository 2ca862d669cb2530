// Sends the valley to a friend, as a link.
import browser
import icons { Icon }
import widgets/dialog { Dialog }
import widgets/toasts
import ./game
import ./letters

pub view ShareButton() {
  var link: Text? = none

  <button
    class="ghost icon"
    aria-label="Share"
    data-tip="Share this valley"
    on.click={@link = "{page_address()}?valley={letters.write_valley(game.layout.valley())}"}
  >
    <Icon name={icons.share_2}/>
  </button>
  if @link is some(link) {
    <Dialog aria-label="Share" on.close={@link = none}>
      <form on.submit={await copy_link(link)}>
        <label>"A link to this valley, just as it is" <input readonly value={link}/></label>
        <footer>
          <button type="button" on.click={@link = none}>"Close"</button>
          <button class="primary" autofocus>"Copy"</button>
        </footer>
      </form>
    </Dialog>
  }
}

pub fn page_address() -> Text { "{window.location.origin}{window.location.pathname}" }

pub fn copy_link(link: Str) {
  if await Clipboard.write(link) {
    toasts.show("Copied.", kind: :success)
  } else {
    toasts.show(
      "This browser wouldn't copy it, so select the link and copy it yourself.",
      kind: :error,
    )
  }
}
