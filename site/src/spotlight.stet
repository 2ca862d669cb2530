// The dog that the player is looking at.
import ./game
import ./hand
import ./huskies { Husky }
import ./noon
import ./song
import ./valley { Kennel }

// The dog that was last clicked or placed.
pub var picked: Husky? = none

// The cabin that a click would build.
pub live proposal: Kennel? = propose()

// What's under the pointer comes first, and then what was picked, and then who's waiting for a
// home.
pub live dog: Husky? = (@proposal?.husky else under_cursor()) else (@picked else waiting())

pub live kennel: Kennel? =
  @proposal else hand.place.kennels.first_where(kennel => kennel.husky == @dog)

fn waiting() -> Husky? {
  if hand.tool is some(:piece(:cabin(husky))) { husky } else { none }
}

fn under_cursor() -> Husky? {
  hand.place.kennels.first_where(kennel => kennel.spot == hand.cursor)?.husky
}

fn propose() -> Kennel? {
  spot = try hand.cursor
  if hand.is_busy or noon.is_playing or not game.layout.is_free(spot) { return none }
  Kennel { husky: try waiting(), spot }
}

// A dog who's picked says hello, unless that would spoil a chorus.
pub fn pick(husky: Husky?) {
  @picked = husky
  if husky is some(greeter) and not noon.is_playing { noon.voice(song.greeting(greeter)) }
}

pub fn pick_under_cursor() { pick(under_cursor()) }
