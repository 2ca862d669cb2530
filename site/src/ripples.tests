import ./chorus { snowfield }
import ./grid { at }

test "the rings at a dog's door add up to what it hears" {
  valley = snowfield([(:otto, at(4, 4)), (:freya, at(6, 5)), (:pip, at(7, 3))])
  sung = Chorus(valley)
  for beat in 0..20 {
    for kennel in valley.kennels {
      drawn = rings(sung, beat).filter(ring => ring.spots.has(kennel.spot))
      expect drawn.sum(ring => ring.loudness) == valley.heard(sung.howls, kennel, beat)
    }
  }
}

test "a ridge leaves a gap in a ring" {
  var valley = snowfield([])
  valley.land.set(at(1, 4), :ridge)
  reached = rings(Chorus(valley), 2).flat_map(ring => ring.spots)
  expect reached.has(at(1, 2)) and not reached.has(at(1, 4)) and not reached.has(at(2, 4))
}

test "the front of a sound is a crest" {
  crests = rings(Chorus(snowfield([])), 5).filter(ring => ring.is_crest(5))
  expect crests.map(ring => ring.steps).sorted() == [1, 3, 5]
}
