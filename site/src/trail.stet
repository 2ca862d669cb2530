// The row of buttons that leads from one valley to the next.
import icons { Icon }
import ./game
import ./level { Level }
import ./levels

pub view Trail() {
  <nav aria-label="Valleys">
    for i, puzzle in levels.puzzles key puzzle.id { <Stop place={puzzle}>"{i + 1}"</Stop> }
    <Stop place={levels.open_valley}><Icon name={icons.paw_print}/><span>"Your own"</span></Stop>
    if game.received is some(gift) { <Stop place={gift}><Icon name={icons.gift}/></Stop> }
  </nav>
}

view Stop(place: Level, children: view()) {
  live is_won = game.won.has(place.id)

  <button
    class="plain"
    class.won={@is_won}
    aria-label={if @is_won { "{place.title}, won" } else { place.title }}
    aria-current={game.level.id == place.id}
    data-tip={place.title}
    on.click={game.visit(place)}
  >
    children()
  </button>
}
