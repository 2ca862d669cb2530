// What a chorus came to: who joined, when the prize was won, and why a dog stayed silent.
import ./chorus { Chorus, dinner_time }
import ./huskies { Husky }
import ./valley { Beat, Howl, Kennel, Valley, siren_length }

// How many howls the dog has begun, up to and including this beat.
pub fn times_sung(chorus: Chorus, husky: Husky, beat: Beat) -> Size {
  chorus.howls.count(howl => howl.kennel.husky == husky and howl.start <= beat)
}

// How many of the dogs have sung at least `times` times by this beat.
pub fn joined(chorus: Chorus, times: Size, beat: Beat) -> Size {
  claim result == chorus.valley.kennels.count(
    kennel => chorus.howls.count(howl => howl.kennel.husky == kennel.husky and howl.start <= beat)
      >= times
  )

  chorus.valley.kennels.count(kennel => times_sung(chorus, kennel.husky, beat) >= times)
}

// A dog who has been left without a cabin hasn't joined, and an empty valley wins nothing.
pub fn is_won(chorus: Chorus, newcomers: [Husky], times: Size, beat: Beat) -> Bool {
  require times > 0
  claim result
    == (chorus.valley.kennels.size > 0
      and (every kennel in chorus.valley.kennels {
        times_sung(chorus, kennel.husky, beat) >= times
      })
      and (every husky in newcomers { times_sung(chorus, husky, beat) >= times }))

  kennels = chorus.valley.kennels
  kennels.size > 0
    and joined(chorus, times, beat) == kennels.size
    and newcomers.all(husky => times_sung(chorus, husky, beat) >= times)
}

// The siren and every howl have finished, and no sound is left before dinner for a silent dog.
spec fn has_ended(chorus: Chorus, beat: Int) -> Bool {
  beat >= siren_length
    and (every howl in chorus.howls { howl.start + howl.kennel.husky.voice.length <= beat })
    and every kennel in chorus.valley.kennels {
      if never_sings(chorus, kennel) {
        every later in 0..dinner_time {
          later < beat or chorus.valley.heard(chorus.howls, kennel, later) == 0
        }
      }
    }
}

spec fn never_sings(chorus: Chorus, kennel: Kennel) -> Bool {
  every howl in chorus.howls { howl.kennel.husky != kennel.husky }
}

pub fn last_beat(chorus: Chorus) -> Beat {
  claim has_ended(chorus, result)
  claim every earlier in 0..result { not has_ended(chorus, earlier) }

  finished = max(siren_length, chorus.howls.map(howl => howl.end()).max() else 0)
  for beat in reverse finished..dinner_time {
    invariant has_ended(chorus, max(beat + 1, finished))

    if reaches_silent_dog(chorus, beat) { return beat + 1 }
  }

  finished
}

fn reaches_silent_dog(chorus: Chorus, beat: Beat) -> Bool {
  chorus.valley.kennels.any(
    kennel => is_silent(chorus, kennel) and chorus.valley.heard(chorus.howls, kennel, beat) > 0
  )
}

fn is_silent(chorus: Chorus, kennel: Kennel) -> Bool {
  not chorus.howls.any(howl => howl.kennel.husky == kennel.husky)
}

// The position in the chorus of the howl that this dog is singing, or resting from.
pub fn current_howl(chorus: Chorus, husky: Husky, beat: Beat) -> Size? {
  chorus.howls.find_where(howl => howl.kennel.husky == husky and howl.start <= beat < howl.rested())
}

// The most that ever reached a dog at once, before dinner.
pub fn most_heard(chorus: Chorus, listener: Kennel) -> Int {
  claim every beat in 0..dinner_time { chorus.valley.heard(chorus.howls, listener, beat) <= result }
  claim any beat in 0..dinner_time { chorus.valley.heard(chorus.howls, listener, beat) == result }

  var most = 0
  for beat in 0..dinner_time {
    most = max(most, chorus.valley.heard(chorus.howls, listener, beat))
  }

  most
}

// What a waiting dog hears on this beat, until dinner. Once it's all over, it's the most that a
// silent one heard. With none, its tag shows only its threshold.
pub fn tag_figure(chorus: Chorus, kennel: Kennel, beat: Beat, is_over: Bool) -> Int? {
  claim if beat >= dinner_time and not (is_over and never_sings(chorus, kennel)) { result is none }

  if is_over {
    return if is_silent(chorus, kennel) { most_heard(chorus, kennel) } else { none }
  }

  if beat >= dinner_time { return none }
  heard = chorus.valley.heard(chorus.howls, kennel, beat)
  if heard == 0 or current_howl(chorus, kennel.husky, beat) is not none { return none }
  heard
}

// The player is never told that a dog who's keeping quiet hears enough to join.
pub proof fn quiet_dogs_hear_too_little(valley: Valley, kennel: Kennel, beat: Beat, is_over: Bool) {
  require valley.kennels.has(kennel)
  claim if Chorus(valley) returns chorus {
    if tag_figure(chorus, kennel, beat, is_over) is some(figure) { figure < kennel.husky.threshold }
  }
}

// A silent dog's last figure is the most that it heard, and the slider can go back to that moment.
pub proof fn best_moment_is_on_the_slider(chorus: Chorus, kennel: Kennel) {
  require chorus.valley.kennels.has(kennel) and never_sings(chorus, kennel)

  spec most = most_heard(chorus, kennel)
  claim tag_figure(chorus, kennel, last_beat(chorus), true) == most
  claim most == 0
    or any beat in 0..last_beat(chorus) { tag_figure(chorus, kennel, beat, false) == most }
}

// The kennel whose howl set this one off, or none if the siren did.
pub fn instigator(chorus: Chorus, howl: Howl) -> Kennel? {
  if howl.cause is :howl(earlier) { chorus.howls[earlier].kennel } else { none }
}

// Each sound that was reaching a dog as it started, with who made it. None is the siren.
pub fn voices(chorus: Chorus, howl: Howl) -> List<(Husky?, Int)> {
  claim result.sum(voice => voice.1) == chorus.valley.heard(chorus.howls, howl.kennel, howl.start)
  claim every voice in result { voice.1 > 0 and is_voice(chorus, howl, voice.0, voice.1) }

  var found = List<(Husky?, Int)>()
  by_siren = chorus.valley.siren_heard(howl.kennel, howl.start)
  if by_siren > 0 { found.push((none, by_siren)) }
  for other in chorus.howls {
    sound = chorus.valley.howl_sound(other, howl.kennel.spot, howl.start)
    if sound > 0 { found.push((other.kennel.husky, sound)) }
  }

  found
}

spec fn is_voice(chorus: Chorus, howl: Howl, singer: Husky?, sound: Int) -> Bool {
  husky = singer else return sound == chorus.valley.siren_heard(howl.kennel, howl.start)
  any other in chorus.howls {
    other.kennel.husky == husky
      and sound == chorus.valley.howl_sound(other, howl.kennel.spot, howl.start)
  }
}
