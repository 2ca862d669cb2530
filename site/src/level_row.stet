// The row of buttons that leads from one valley to the next.
import icons { Icon }
import ./address
import ./game
import ./level { Level }
import ./levels
import ./save

live friends_valleys = find_friends_valleys()

// The friends' valleys that the player has changed, the link's, and the one that's on show.
fn find_friends_valleys() -> List<Level> {
  var known = copy save.friends_valleys
  if address.linked_level is some(sent) and sent.kind == :friends_valley and not known.has(sent) {
    known.push(sent)
  }

  known.filter(sent => save.is_changed(sent) or sent == address.linked_level or sent == game.level)
}

pub view LevelRow() {
  <nav aria-label="Valleys">
    for i, puzzle in levels.puzzles key puzzle.id {
      <LevelButton level={puzzle}>"{i + 1}"</LevelButton>
    }
    <LevelButton level={levels.own_valley}>
      <Icon name={icons.paw_print}/><span>"Your own"</span>
    </LevelButton>
    for i, sent in @friends_valleys key sent.id {
      <LevelButton level={sent} suffix={if i == 0 { "" } else { " {i + 1}" }}>
        <Icon name={icons.gift}/>
      </LevelButton>
    }
    <div class="friends-puzzles">
      for i, puzzle in save.friends_puzzles key puzzle.id {
        namesakes = save.friends_puzzles[..i].count(earlier => earlier.title == puzzle.title)
        <LevelButton level={puzzle} suffix={if namesakes == 0 { "" } else { " {namesakes + 1}" }}>
          <Icon name={icons.puzzle}/>
          <bdi>{puzzle.title}</bdi>
        </LevelButton>
      }
    </div>
  </nav>
}

// Friends' valleys all have one title, and their puzzles may, so `suffix` tells them apart.
view LevelButton(level: Level, suffix: Str = "", children: view()) {
  live name = level.title + suffix
  live is_won = save.won.has(level.id)

  <button
    class="plain"
    class.won={@is_won}
    aria-label={if @is_won { "{@name}, won" } else { @name }}
    aria-current={game.level.id == level.id}
    data-tip={@name}
    on.click={game.visit(level)}
  >
    children()
    {suffix}
  </button>
}
