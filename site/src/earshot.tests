import ./chorus { snowfield }
import ./grid { at }

test "the links are just the sounds that a chorus would deliver" (one: Spot, other: Spot) {
  listener = Kennel { husky: each(Husky.otto, Husky.willow), spot: one }
  singer = Kennel { husky: :tundra, spot: other }
  valley = snowfield([(listener.husky, one), (singer.husky, other)])
  howl = valley.Howl { kennel: singer, start: 0, cause: :siren }
  delivered = valley.siren_heard(listener, distance(valley.siren, one))
    + valley.howl_sound(howl, one, distance(other, one))
  expect heard_by(valley, listener).sum(link => link.loudness) == delivered
}

test "a dog who's about to move doesn't hear itself at its old home" {
  valley = snowfield([(:otto, at(9, 4)), (:nova, at(12, 4))])
  moved = Kennel { husky: :otto, spot: at(10, 4) }
  expect heard_by(valley, moved).map(link => (link.singer, link.loudness)) == [(some(:nova), 3)]
  expect reached_by(valley, moved).map(link => (link.listener.husky, link.loudness)) == [(:nova, 4)]
}
