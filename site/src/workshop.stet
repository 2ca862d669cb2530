// The choices for a puzzle that's being made.
import ./maker

pub view Workshop() {
  <section class="workshop" aria-label="Make a puzzle">
    <footer><button on.click={maker.cancel()}>"Cancel"</button></footer>
  </section>
}
