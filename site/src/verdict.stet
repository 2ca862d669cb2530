// Says how the chorus went, and what to do next.
import icons { Icon }
import ./chorus { Chorus }
import ./game
import ./huskies { Husky }
import ./noon
import ./outcome
import ./prose
import ./valley { Beat }

pub view Verdict() {
  <div class="verdict" class.won={game.is_won} role="status">
    if game.is_won {
      <p>
        <strong>"The valley howls back!"</strong>
        if game.level.times == 1 { " Every dog joined in." } else { " Every dog sang twice." }
      </p>
      if game.next_level is some(next) {
        <button on.click={game.visit(next)}>"Next valley" <Icon name={icons.arrow_right}/></button>
      }
    } else if noon.is_over and noon.performance is some(sung) {
      <p>{shortfall(sung, game.homeless, game.level.times, noon.beat)}</p>
    }
  </div>
}

pub fn shortfall(sung: Chorus, homeless: List<Husky>, times: Int, beat: Beat) -> Text {
  dogs = sung.valley.kennels.map(kennel => kennel.husky)
  if dogs.is_empty() and homeless.is_empty() { return "Nobody lives here yet." }
  silent = dogs.filter(husky => outcome.times_sung(sung, husky, beat) == 0)
  once = dogs.filter(husky => 0 < outcome.times_sung(sung, husky, beat) < times)
  groups = [(homeless, "had no cabin"), (silent, "stayed silent"), (once, "sang only once")]
  groups
    .filter(group => not group.0.is_empty())
    .map(((group, what)) => "{names(group)} {what}.")
    .join(" ")
}

fn names(dogs: [Husky]) -> Text {
  labels = dogs.map(husky => Text(husky.label))
  if labels.size <= 3 { return prose.listed(labels) }
  prose.listed([labels[0], labels[1], "{labels.size - 2} others"])
}
