// Says how the chorus went, and what to do next.
import icons { Icon }
import ./game
import ./huskies { Husky }
import ./noon
import ./outcome
import ./prose

pub view Verdict() {
  <div class="verdict" class.won={game.is_won} role="status">
    if game.is_won {
      <p>
        <strong>"The valley howls back!"</strong>
        if game.level.times == 1 { " Every dog joined in." } else { " Every dog sang twice." }
      </p>
      if game.next_level is some(next) {
        <button on.click={game.visit(next)}>"Next valley" <Icon name={icons.arrow_right}/></button>
      }
    } else if noon.is_over {
      <p>{shortfall()}</p>
    }
  </div>
}

fn shortfall() -> Text {
  sung = noon.performance else return ""
  if game.dog_count == 0 { return "Nobody lives here yet." }
  dogs = sung.valley.kennels.map(kennel => kennel.husky)
  silent = dogs.filter(husky => outcome.times_sung(sung, husky, noon.beat) == 0)
  once = dogs.filter(husky => 0 < outcome.times_sung(sung, husky, noon.beat) < game.level.times)
  groups = [(game.homeless, "had no cabin"), (silent, "stayed silent"), (once, "sang only once")]
  groups
    .filter(group => not group.0.is_empty())
    .map(((group, what)) => "{names(group)} {what}.")
    .join(" ")
}

fn names(dogs: [Husky]) -> Text {
  labels = dogs.map(husky => Text(husky.label))
  if labels.size <= 3 { return prose.listed(labels) }
  prose.listed([labels[0], labels[1], "{labels.size - 2} others"])
}
