// All about one dog.
import ./earshot { Link }
import ./figures { Portrait }
import ./hand
import ./huskies { Husky }
import ./lineage { TraceWords }
import ./noon
import ./spotlight
import ./valley { Kennel }

pub view Card(husky: Husky, kennel: Kennel?) {
  <section class="dog-card" aria-label="About {husky.label}">
    <header>
      <Portrait husky={husky}/>
      <div>
        <h3>{husky.label}</h3>
        <p>
          if husky.is_shy() { "Shy, with a " } else { "Has a " }
          "{husky.voice.label}, and loves to sing {husky.pitch_name()}."
        </p>
      </div>
    </header>
    if noon.performance is some(sung) and spotlight.is_tracing {
      <TraceWords chorus={sung} steps={spotlight.trace}/>
    } else {
      <Facts husky={husky} kennel={kennel}/>
    }
  </section>
}

view Facts(husky: Husky, kennel: Kennel?) {
  <dl>
    <div><dt>"Joins at"</dt><dd>"{husky.threshold}"</dd></div>
    <div><dt>"Loudness"</dt><dd>"{husky.voice.loudness}"</dd></div>
    <div><dt>"Howls for"</dt><dd>"{husky.voice.length}" <small>" beats"</small></dd></div>
    <div><dt>"Rests for"</dt><dd>"{husky.rest}" <small>" beats"</small></dd></div>
  </dl>
  if kennel is some(home) {
    <LinkList label="Hears" links={earshot.heard_by(hand.valley, home)} names_singer={true}/>
    <LinkList label="Reaches" links={earshot.reached_by(hand.valley, home)} names_singer={false}/>
  } else if hand.tool == :piece(:cabin(husky)) {
    <p class="advice">"Click on the snow to build {husky.label} a cabin."</p>
  } else {
    <p class="advice">"{husky.label} has no cabin yet."</p>
  }
}

view LinkList(label: Str, links: [Link], names_singer: Bool) {
  <div class="link-list">
    <span>{label}</span>
    <ul aria-label={label}>
      for i, link in links key i {
        name = if names_singer {
          link.singer?.label else "Siren"
        } else {
          link.listener.husky.label
        }
        <li
          tabindex="0"
          class.enough={link.is_enough()}
          data-tip="Arrives after {link.delay().with_noun("beat", "beats")}"
        >
          "{name} "
          <b>"{link.loudness}/{link.listener.husky.threshold}"</b>
        </li>
      }
      if links.is_empty() { <li class="nobody">"nobody"</li> }
    </ul>
  </div>
}
