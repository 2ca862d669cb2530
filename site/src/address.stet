// The link that the page was opened by.
import router
import widgets/toasts
import ./friends_puzzle
import ./friends_valley
import ./save

// A link that has both opens its valley, unless that's damaged.
pub var linked_level = friends_valley.read(router.query("valley") else "")
  else friends_puzzle.read(router.query("puzzle") else "")

task receive_link {
  if @linked_level is some(level) {
    if level.kind == :friends_puzzle { save.add_puzzle(level.id) }
  } else if has_link() {
    toasts.show("That link is damaged, so its valley couldn't be opened.", kind: :error)
  }
}

// Whether the address holds a link, even one that has been cut off partway through "puzzle".
fn has_link() -> Bool {
  query = router.url.cut('?').1 else ""
  router.query("valley") is not none
    or router.query("puzzle") is not none
    or (not query.is_empty() and "puzzle".starts_with(query))
}

// Takes the link out of the address, so that a reload doesn't go back to it.
pub fn drop_link() {
  if has_link() { router.replace("?") }
}
