// The dog that the player is looking at.
import ./game
import ./hand
import ./huskies { Husky }
import ./noon
import ./song
import ./valley { Kennel }

// The dog that was last clicked or placed.
pub var picked: Husky? = none

// Which of that dog's howls was clicked in the score, by the beat on which it starts.
var picked_start: Int? = none

// The picked dog's howl, and each before it back to the siren. It's empty until the dog has sung.
pub live trace: List<Size> = trace_picked()

pub live is_tracing = @dog == @picked and @proposal is none and not @trace.is_empty()

// The cabin that a click would build.
pub live proposal: Kennel? = propose()

// What's under the pointer comes first, and then what was picked, and then who's waiting for a
// home.
pub live dog: Husky? = (@proposal?.husky else under_cursor()) else (@picked else waiting())

pub live kennel: Kennel? =
  @proposal else hand.valley.kennels.first_where(kennel => kennel.husky == @dog)

fn waiting() -> Husky? {
  if hand.tool is some(:piece(:cabin(husky))) { husky } else { none }
}

fn under_cursor() -> Husky? {
  hand.valley.kennels.first_where(kennel => kennel.spot == hand.cursor)?.husky
}

fn propose() -> Kennel? {
  spot = try hand.cursor
  if hand.is_busy or noon.is_playing or not game.layout.is_free(spot) { return none }
  Kennel { husky: try waiting(), spot }
}

// A dog who's picked says hello, unless that would spoil a chorus.
pub fn pick(husky: Husky?) {
  @picked = husky
  @picked_start = none
  if husky is some(greeter) and not noon.is_playing { noon.voice(song.greeting(greeter)) }
}

pub fn pick_under_cursor() { pick(under_cursor()) }

pub fn pick_howl(index: Size) {
  howl = (noon.performance else return).howls[index]
  pick(howl.kennel.husky)
  @picked_start = howl.start
}

// If the howl that was clicked hasn't happened yet, this takes the dog's first.
fn trace_picked() -> List<Size> {
  sung = noon.performance else return []
  so_far = sung.howls.filter(howl => howl.start <= noon.beat)
  clicked = so_far.find_where(howl => howl.kennel.husky == @picked and howl.start == @picked_start)
  sung.trace((clicked else so_far.find_where(howl => howl.kennel.husky == @picked)) else return [])
}
