import ./board { Board }
import ./controls { Controls }
import ./game

view Page() {
  <div class="page dark">
    <header><h1>"The Valley Howls Back"</h1></header>
    <main>
      <section class="story">
        <h2>{game.level.title}</h2>
        <p>{game.level.story}</p>
      </section>
      <div class="field">
        <div class="stage"><Board/></div>
      </div>
      <aside><Controls/></aside>
    </main>
  </div>
}
