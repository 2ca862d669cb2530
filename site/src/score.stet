// The chorus as a piano roll, with a row for each dog and a slider to look back through it.
import ./chorus { Chorus, dinner_time }
import ./figures { color_of }
import ./huskies { Husky }
import ./noon
import ./slider
import ./spotlight

pub view Score(chorus: Chorus) {
  live singers = chorus.valley.kennels
    .map(kennel => kennel.husky)
    .sorted_by(husky => (-husky.octave, -husky.note.semitones_above_c))

  <section class="score" class.crowded={@singers.size > 10} aria-label="The chorus">
    <div class="lanes">
      for husky in @singers { <Lane chorus={chorus} husky={husky}/> }
    </div>
    <div class="slider">
      <span class="beat">"Beat {noon.beat}"</span>
      <input
        type="range"
        aria-label="Beat"
        min="0"
        max={noon.last_beat}
        value={Int(noon.beat)}
        on.input={slider.slide(value)}
        on.touchstart={slider.touch()}
        on.pointercancel={slider.take_back()}
        on.touchend={slider.lift()}
        on.touchcancel={slider.lift()}
        on.mount={slider.lift()}
      />
    </div>
    if noon.beat >= dinner_time { <p class="dinner">"Dinner time: no new howls."</p> }
    if spotlight.picked is none and not noon.is_playing and not chorus.howls.is_empty() {
      <p>"Click a howl, or a dog, to trace it back to the siren."</p>
    }
  </section>
}

// A howl is a thick bar, and the rest after it is a thin one. Neither is drawn before its time.
view Lane(chorus: Chorus, husky: Husky) {
  <div class="lane" data-lane={husky.label} style.color={color_of(husky.note)}>
    <span>"{husky.label} " <small>{husky.pitch_name()}</small></span>
    <div class="track">
      for i, howl in chorus.howls key i {
        if howl.kennel.husky != husky or howl.start > noon.beat { continue }
        <i
          style.left="{percent(howl.end())}%"
          style.width="{percent(howl.rested()) - percent(howl.end())}%"
        ></i>
        <button
          class="plain"
          class.on-trace={spotlight.trace.has(Size(i))}
          aria-label="{husky.label}'s howl on beat {howl.start}"
          style.left="{percent(howl.start)}%"
          style.width="{percent(howl.end()) - percent(howl.start)}%"
          on.click={spotlight.pick_howl(i)}
        ></button>
      }
    </div>
  </div>
}

// How far across the roll a beat is. Beats that are still to come stop at the present one.
fn percent(beat: Int) -> F64 {
  100.0 * F64(min(beat, noon.beat)) / F64(max(noon.last_beat, 1))
}
