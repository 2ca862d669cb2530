// Who can hear whom, leaving aside when. This is what the player plans with.
import ./grid { Spot, distance }
import ./huskies { Husky }
import ./valley { Howl, Kennel, Valley, siren_loudness }

// `singer` is none for the siren.
pub data Link { singer: Husky?, from: Spot, listener: Kennel, loudness: Int }

pub fn Link.delay(self) -> Int { distance(@from, @listener.spot) }

// Whether this one sound would set the listener off.
pub fn Link.is_enough(self) -> Bool { @loudness >= @listener.husky.threshold }

// The kennel needn't be in the valley yet, and its dog may still be living somewhere else.
pub fn heard_by(valley: Valley, listener: Kennel) -> List<Link> {
  claim every link in result {
    link.listener == listener and is_true(link, valley, valley.kennels)
  }

  claim every singer in valley.kennels { is_listed(result, valley, singer, listener) }
  claim result.any(link => link.singer is none)
    == (valley.siren_heard(listener, distance(valley.siren, listener.spot)) > 0)

  by_siren = Link {
    singer: none,
    from: valley.siren,
    listener,
    loudness: if listener.husky.is_shy() {
      0
    } else {
      valley.land.carry(siren_loudness, valley.siren, listener.spot)
    },
  }

  audible([by_siren] + others(valley, listener).map(singer => link(valley, singer, listener)))
}

pub fn reached_by(valley: Valley, singer: Kennel) -> List<Link> {
  claim every link in result {
    link.singer == singer.husky
      and valley.kennels.has(link.listener)
      and is_true(link, valley, [singer])
  }

  claim every listener in valley.kennels { is_listed(result, valley, singer, listener) }

  audible(others(valley, singer).map(listener => link(valley, singer, listener)))
}

// A link promises just what a chorus would deliver, once its delay is over and not before.
spec fn is_true(link: Link, valley: Valley, singers: [Kennel]) -> Bool {
  husky = link.singer
    else return link.from == valley.siren
      and link.loudness > 0
      and link.loudness == valley.siren_heard(link.listener, link.delay())
      and every beat in 0..link.delay() { valley.siren_heard(link.listener, beat) == 0 }

  kennel = Kennel { husky, spot: link.from }
  howl = Howl { kennel, start: 0, cause: :siren }
  husky != link.listener.husky
    and singers.has(kennel)
    and link.loudness > 0
    and link.loudness == valley.howl_sound(howl, link.listener.spot, link.delay())
    and every beat in 0..link.delay() { valley.howl_sound(howl, link.listener.spot, beat) == 0 }
}

// Another dog whose voice gets to the listener is never left out.
spec fn is_listed(links: [Link], valley: Valley, singer: Kennel, listener: Kennel) -> Bool {
  loudness = valley.land.carry(singer.husky.voice.loudness, singer.spot, listener.spot)
  singer.husky == listener.husky
    or loudness == 0
    or links.has(Link { singer: singer.husky, from: singer.spot, listener, loudness })
}

fn others(valley: Valley, kennel: Kennel) -> List<Kennel> {
  valley.kennels.filter(other => other.husky != kennel.husky)
}

fn link(valley: Valley, singer: Kennel, listener: Kennel) -> Link {
  loudness = valley.land.carry(singer.husky.voice.loudness, singer.spot, listener.spot)
  Link { singer: singer.husky, from: singer.spot, listener, loudness }
}

// The loudest come first.
fn audible(links: [Link]) -> List<Link> {
  links.filter(link => link.loudness > 0).sorted_by(link => -link.loudness)
}
