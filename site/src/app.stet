import ./board { Board }
import ./levels
import ./plan { Plan }

view Page() {
  <main>
    <h1>"The Valley Howls Back"</h1>
    <Board valley={Plan(levels.puzzles[0].site(), []).valley()}/>
  </main>
}
