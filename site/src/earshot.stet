// Who can hear whom, leaving aside when. This is what the player plans with.
import ./grid { Spot, distance }
import ./huskies { Husky }
import ./valley { Kennel, Valley, siren_loudness }

// `singer` is none for the siren.
pub data Link { singer: Husky?, from: Spot, listener: Kennel, loudness: Int }

pub fn Link.delay(self) -> Int { distance(@from, @listener.spot) }

// Whether this one sound would set the listener off.
pub fn Link.is_enough(self) -> Bool { @loudness >= @listener.husky.threshold }

// The kennel needn't be in the valley yet, and its dog may still be living somewhere else.
pub fn heard_by(place: Valley, listener: Kennel) -> List<Link> {
  by_siren = Link {
    singer: none,
    from: place.siren,
    listener,
    loudness: if listener.husky.is_shy() {
      0
    } else {
      place.land.carry(siren_loudness, place.siren, listener.spot)
    },
  }

  audible([by_siren] + others(place, listener).map(singer => link(place, singer, listener)))
}

pub fn reached_by(place: Valley, singer: Kennel) -> List<Link> {
  audible(others(place, singer).map(listener => link(place, singer, listener)))
}

fn others(place: Valley, kennel: Kennel) -> List<Kennel> {
  place.kennels.filter(other => other.husky != kennel.husky)
}

fn link(place: Valley, singer: Kennel, listener: Kennel) -> Link {
  loudness = place.land.carry(singer.husky.voice.loudness, singer.spot, listener.spot)
  Link { singer: singer.husky, from: singer.spot, listener, loudness }
}

// The loudest come first.
fn audible(links: [Link]) -> List<Link> {
  links.filter(link => link.loudness > 0).sorted_by(link => -link.loudness)
}
