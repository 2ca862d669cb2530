// The rules, in short beside the valley and in full in a dialog.
import widgets/dialog { Dialog }
import widgets/shortcuts
import ./chorus { dinner_time }
import ./keys
import ./land { Terrain }
import ./scenery { Sample }

const rules: List<Text> = [
  "Sound goes in straight lines, one step each beat. Its last step always costs 1.",
  "Voices add up only while they're arriving together. Shy dogs, whose numbers are purple, need "
    + "several at once, and they ignore the siren.",
  "After a howl, a dog rests for its full count, whatever it hears.",
  "No howl starts after beat {dinner_time - 1}, because then it's dinner time.",
  "Point at a dog to see how loud it is on each spot. A solid arrow is a sound that's enough by "
    + "itself, and a dotted one needs help.",
  "A dog marked 2/3 hears 2 and needs 3. When the chorus is over, that's the most that it heard.",
  "Click on the snow to place a piece, and drag it to move it. By keyboard, tab to the valley and "
    + "use the arrows, Enter and Delete.",
  "In Your Own Valley or a friend's, you can drag the siren too, or pick it up with Enter.",
]

const puzzle_tips: List<Text> = [
  "Build a valley that wins, press Make a puzzle, and mark the cabins and ground to hand over. "
    + "Choose how often the dogs must sing, add a title, and copy the link. It gives no answer away.",
  "Use − and + in your friend's tray to give less ice, woods or ridge than you marked, or more as "
    + "a decoy.",
  "A puzzle that you're sent stays in the row at the top, until you forget it. Any layout that wins "
    + "counts, and Share sends yours back.",
]

pub view Legend() {
  <div class="legend">
    <p>"A dog joins in when the sound reaching it adds up to the number by its name."</p>
    <ul>
      for terrain in Terrain.all {
        <li><Sample terrain={terrain}/><b>{terrain.label}</b> {effect_of(terrain)}</li>
      }
    </ul>
  </div>
}

fn effect_of(terrain: Terrain) -> Text {
  if terrain == :ridge { return "blocks it" }
  if terrain.loss == 0 { "no loss" } else { "−{terrain.loss} a step" }
}

pub view Help(on.close) {
  <Dialog class="roomy" aria-label="How to play" on.close={on.close()}>
    <div class="help">
      <header>
        <h2>"How to play"</h2>
        <button on.click={on.close()}>"Close"</button>
      </header>
      <p>"Settle the valley, sound the noon siren, and get every husky to join in."</p>
      <Legend/>
      <ul>
        for rule in rules { <li>{rule}</li> }
      </ul>
      <h3>"Puzzles for friends"</h3>
      <ul>
        for tip in puzzle_tips { <li>{tip}</li> }
      </ul>
      <shortcuts.Sheet commands={keys.commands}/>
    </div>
  </Dialog>
}
