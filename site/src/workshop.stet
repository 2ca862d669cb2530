// The choices for a puzzle that's being made, and its link or the reason that there's none.
import unicode
import ./chorus { dinner_time }
import ./friends_puzzle
import ./game
import ./level { Times }
import ./maker
import ./offer
import ./plan { Placement, Site }
import ./search
import ./share
import ./verdict

pub view Workshop() {
  var times: Times = 1
  var title = ""
  var address = share.page_address()

  // This is none until the search for another answer has ended.
  var proposal: List<Placement>? = none

  live at_first = offer.judge(game.layout, maker.chosen, @times)
  live judged = if @proposal is some(layout) {
    offer.reconsider(@at_first, layout, @times)
  } else {
    @at_first
  }

  live link: Text? = if @judged is :ready(puzzle) {
    "{@address}?puzzle={friends_puzzle.write(puzzle, @times, @title)}"
  } else {
    none
  }

  task look_for_answer {
    restart on @at_first, maker.marked, @times

    @proposal = none
    :unsolved(puzzle) = @at_first else return

    // The search takes every turn that it can get, so the new count is drawn before it begins.
    await sleep(20ms)
    @proposal = await search.best_layout(puzzle, maker.marked, @times)
  }

  <section class="workshop" aria-label="The puzzle for your friend">
    <fieldset>
      <legend>"Every dog must sing"</legend>
      <label>
        <input type="radio" name="times" checked={@times == 1} on.change={@times = 1}/>
        "Once"
      </label>
      <label>
        <input type="radio" name="times" checked={@times == 2} on.change={@times = 2}/>
        "Twice"
      </label>
    </fieldset>
    <label>
      "Title"
      <input value={edit @title} placeholder={friends_puzzle.untitled} autocomplete="off"/>
    </label>
    <div class="offer" role="status">
      if unicode.grapheme_count(unicode.trim(@title)) > friends_puzzle.longest_title {
        <p class="cut">
          "A title has up to {friends_puzzle.longest_title} characters, so this one will be "
          "“{friends_puzzle.title_from(@title)}”."
        </p>
      }
      match @judged {
        :unmarked => <p>"Mark at least one piece."</p>
        :falls_short(sung) => {
          <p>"This valley has to win first."</p>
          <p>{verdict.shortfall(sung, [], @times, dinner_time)}</p>
        }
        :wins_already => <p>"This puzzle would win with nothing built."</p>
        :empty_tray => <p>"Give your friend at least one piece."</p>
        :unsolved(_) if @proposal is none => <p>"Looking for a way to win with this tray…"</p>
        :unsolved(_) => <p>"No way to win with this tray was found. Try giving more ground."</p>
        :ready(_) => <p class="sr-only">"The link is ready."</p>
      }
      if @judged is :ready(_) | :unsolved(_) and maker.puzzle.piece_count() == 1 {
        <SpotCount puzzle={maker.puzzle} times={@times}/>
      }
    </div>
    if @link is some(link) {
      <label>"A link to your puzzle" <input readonly value={link}/></label>
    }
    <footer>
      <button on.click={maker.cancel()}>"Cancel"</button>
      if @link is some(link) {
        <button class="primary" on.click={await share.copy_link(link)}>"Copy"</button>
      }
    </footer>
  </section>
}

// Each spot takes a whole chorus to try, so the page gets a turn between one and the next.
view SpotCount(puzzle: Site, times: Times) {
  var words = ""

  task count {
    restart on puzzle, times

    @words = "Counting the spots that win…"
    free = offer.free_spots(puzzle)
    var winning = 0
    for spot in free {
      await sleep(1ms)
      if offer.wins_on(puzzle, spot, times) { winning += 1 }
    }

    @words = "{winning} of {free.size} spots win."
  }

  <p class="odds">{@words}</p>
}
