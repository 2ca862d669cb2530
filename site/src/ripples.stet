// The sound that's in the air on one beat, gathered into rings for drawing.
import ./chorus { Chorus }
import ./grid { Spot, all_spots, distance }
import ./huskies { Note }
import ./valley { Beat }

// The spots that are `steps` away from one source, and where it's equally loud. The siren has no
// note.
pub data Ring { origin: Spot, note: Note?, steps: Int, loudness: Int, spots: List<Spot> }

pub fn rings(chorus: Chorus, beat: Beat) -> List<Ring> {
  place = chorus.valley
  open = all_spots.filter(spot => place.land.at(spot) != :ridge)
  var found = gather(place.siren, none, open, spot => place.siren_sound(spot, beat))
  for howl in chorus.howls {
    if howl.start > beat { break }
    kennel = howl.kennel
    found += gather(
      kennel.spot,
      kennel.husky.note,
      open,
      spot => place.howl_sound(howl, spot, beat),
    )
  }

  found
}

fn gather(origin: Spot, note: Note?, spots: [Spot], sound_at: fn(Spot) -> Int) -> List<Ring> {
  var groups = Map<(Int, Int), List<Spot>>()
  for spot in spots {
    loudness = sound_at(spot)
    if loudness > 0 {
      groups.get_or_insert((distance(origin, spot), loudness), []).push(spot)
    }
  }

  groups.map(((steps, loudness), group) => Ring { origin, note, steps, loudness, spots: group })
}
