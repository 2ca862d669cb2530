// The sound that's in the air on one beat, gathered into rings for drawing.
import ./chorus { Chorus }
import ./grid { Spot, all_spots, distance }
import ./huskies { Note }
import ./valley { Beat }

// The siren has no note.
pub data Source { spot: Spot, note: Note?, start: Beat }

// The spots that are `steps` away from one source, and where it's equally loud.
pub data Ring { source: Source, steps: Int, loudness: Int, spots: List<Spot> }

// Every other ring is a crest, starting with the first that the source sent out.
pub fn Ring.is_crest(self, beat: Beat) -> Bool { (beat - @source.start - @steps) % 2 == 0 }

pub fn rings(chorus: Chorus, beat: Beat) -> List<Ring> {
  valley = chorus.valley
  open = all_spots.filter(spot => valley.land.at(spot) != :ridge)
  siren = Source { spot: valley.siren, note: none, start: 0 }
  var found = gather(siren, open, spot => valley.siren_sound(spot, beat))
  for howl in chorus.howls {
    if howl.start > beat { break }
    dog = Source { spot: howl.kennel.spot, note: howl.kennel.husky.note, start: howl.start }
    found += gather(dog, open, spot => valley.howl_sound(howl, spot, beat))
  }

  found
}

fn gather(source: Source, spots: [Spot], sound_at: fn(Spot) -> Int) -> List<Ring> {
  var groups = Map<(Int, Int), List<Spot>>()
  for spot in spots {
    loudness = sound_at(spot)
    if loudness == 0 { continue }
    groups.get_or_insert((distance(source.spot, spot), loudness), []).push(spot)
  }

  groups.map(((steps, loudness), group) => Ring { source, steps, loudness, spots: group })
}
