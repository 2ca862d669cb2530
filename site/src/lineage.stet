// Shows which howl set off which, on the valley and in words.
import ./arrow { Arrow, Weight }
import ./chorus { Chorus }
import ./figures { color_of }
import ./outcome
import ./prose
import ./valley { Beat, Howl }

// An arrow to each dog from whatever first set it off.
pub view Beginnings(chorus: Chorus, beat: Beat) {
  <g class="beginnings">
    for i, howl in chorus.howls key i {
      is_first = outcome.times_sung(chorus, howl.kennel.husky, howl.start) == 1
      if is_first and howl.start <= beat { <Spark chorus={chorus} howl={howl} weight={:thin}/> }
    }
  </g>
}

// `steps` are positions in the chorus, from a howl back to the siren.
pub view TraceArrows(chorus: Chorus, steps: [Size]) {
  <g class="trace-arrows">
    for step in steps {
      <Spark chorus={chorus} howl={chorus.howls[step]} weight={:bold}/>
    }
  </g>
}

view Spark(chorus: Chorus, howl: Howl, weight: Weight) {
  live source = outcome.instigator(chorus, howl)

  <Arrow
    from={@source?.spot else chorus.valley.siren}
    to={howl.kennel.spot}
    color={color_of(@source?.husky.note)}
    weight={weight}
  />
}

pub view TraceWords(chorus: Chorus, steps: [Size]) {
  howl = chorus.howls[steps.first() else return]
  voices = outcome.voices(chorus, howl)
  parts = voices.map(((singer, sound)) => "{sound} from {singer?.label else "the siren"}")

  <div class="trace">
    <p>"Joined on beat {howl.start}, hearing {prose.listed(parts)}."</p>
    <ol aria-label="Trace">
      <li>"Siren"</li>
      for step in steps.reversed() {
        <li>
          "{chorus.howls[step].kennel.husky.label} " <small>"{chorus.howls[step].start}"</small>
        </li>
      }
    </ol>
  </div>
}
