// The chorus that the noon siren starts, with the rules that every chorus keeps.
import ./huskies { Husky }
import ./valley { Beat, Cause, Howl, Kennel, Valley }

// A chorus can go round a valley for ever, so the dogs are called in for dinner on this beat.
pub const dinner_time = 96

pub type Chorus { pub readonly valley: Valley, pub readonly howls: List<Howl> }
  // Only the valley's own dogs sing, in order of time, and none starts after dinner.
  claim every howl in @howls {
    @valley.kennels.has(howl.kennel) and howl.start < dinner_time
  }
  claim every later in 0..@howls.size {
    every earlier in 0..later { @howls[earlier].start <= @howls[later].start }
  }
  // A dog starts only when the sound reaching it meets its threshold.
  claim every howl in @howls {
    @valley.heard(@howls, howl.kennel, howl.start) >= howl.kennel.husky.threshold
  }
  // It then sings its whole howl, and rests for its full count.
  claim every later in 0..@howls.size {
    every earlier in 0..later { has_rested(@howls[earlier], @howls[later]) }
  }
  // Each howl names the siren or an earlier howl, whose sound was reaching the dog as it started.
  claim every i in 0..@howls.size { is_explained(@valley, @howls, i) }
  // That was the loudest of the sounds, and of any that tie, the one that began first.
  claim every howl in @howls {
    is_loudest(@valley, @howls, howl.cause, howl.kennel, howl.start)
  }

spec fn has_rested(earlier: Howl, later: Howl) -> Bool {
  husky = earlier.kennel.husky
  later.kennel.husky != husky or later.start >= earlier.start + husky.voice.length + husky.rest
}

spec fn is_explained(valley: Valley, howls: [Howl], index: Int) -> Bool {
  howl = howls[index]
  match howl.cause {
    :siren => valley.siren_heard(howl.kennel, howl.start) > 0
    :howl(cause) =>
      cause < index and valley.howl_sound(howls[cause], howl.kennel.spot, howl.start) > 0
  }
}

// The siren begins before any howl, and the howls are in order of time.
spec fn is_loudest(
  valley: Valley,
  howls: [Howl],
  cause: Cause,
  listener: Kennel,
  beat: Beat,
) -> Bool {
  by_siren = valley.siren_heard(listener, beat)
  match cause {
    :siren => every howl in howls { valley.howl_sound(howl, listener.spot, beat) <= by_siren }
    :howl(named) => {
      if named >= howls.size { return false }
      loudness = valley.howl_sound(howls[named], listener.spot, beat)
      loudness > by_siren and every i, howl in howls {
        sound = valley.howl_sound(howl, listener.spot, beat)
        if i < named { sound < loudness } else { sound <= loudness }
      }
    }
  }
}

// Sounds the siren, and works out all that follows.
pub fn Chorus.new(valley: Valley) -> Chorus {
  claim never panics
  claim terminates
  claim result.valley == valley

  // No dog holds back: on a beat when it hears enough, it starts, or is still howling or resting.
  claim every beat in 0..dinner_time {
    every kennel in valley.kennels { has_answered(result, kennel, beat) }
  }

  var chorus = Chorus { valley, howls: [] }
  for beat in 0..dinner_time {
    // A later howl can't undo an answer, since it isn't heard on any beat that has passed.
    invariant every past in 0..beat {
      every kennel in valley.kennels { has_answered(chorus, kennel, past) }
    }

    for kennel in valley.kennels { chorus.listen(kennel, beat) }
  }

  chorus
}

spec fn has_answered(chorus: Chorus, kennel: Kennel, beat: Beat) -> Bool {
  husky = kennel.husky
  chorus.valley.heard(chorus.howls, kennel, beat) < husky.threshold or any howl in chorus.howls {
    howl.kennel.husky == husky and howl.start <= beat < howl.start + husky.voice.length + husky.rest
  }
}

// Whether the dog is howling or resting.
fn Chorus.is_busy(self, husky: Husky, beat: Beat) -> Bool {
  @howls.any(howl => howl.kennel.husky == husky and howl.start <= beat < howl.rested())
}

fn Chorus.listen(edit self, kennel: Kennel, beat: Beat) {
  proved require @valley.kennels.has(kennel) and beat < dinner_time
  proved require every howl in @howls { howl.start <= beat }
  claim has_answered(self, kennel, beat)
  claim every past in 0..=beat {
    every other in @valley.kennels {
      if has_answered(old self, other, past) { has_answered(self, other, past) }
    }
  }

  if @is_busy(kennel.husky, beat) { return }
  if @valley.heard(@howls, kennel, beat) < kennel.husky.threshold { return }

  @howls.push(Howl { kennel, start: beat, cause: @loudest_cause(kennel, beat) })

  // The new howl can't have been heard yet, so every start still has the sound that it had.
  prove every howl in @howls {
    @valley.heard(@howls, howl.kennel, howl.start)
      == @valley.heard(old @howls, howl.kennel, howl.start)
  }
}

// Of sounds that are equally loud, this takes the one that began first.
fn Chorus.loudest_cause(self, listener: Kennel, beat: Beat) -> Cause {
  proved require @valley.heard(@howls, listener, beat) > 0
  claim match result {
    :siren => @valley.siren_heard(listener, beat) > 0
    :howl(i) => i < @howls.size and @valley.howl_sound(@howls[i], listener.spot, beat) > 0
  }

  claim is_loudest(@valley, @howls, result, listener, beat)

  var cause = Cause.siren, loudest = @valley.siren_heard(listener, beat)
  for i, howl in @howls {
    invariant match cause {
      :siren => loudest == @valley.siren_heard(listener, beat)
        and (loudest > 0 or @valley.heard(@howls[..i], listener, beat) == 0)
      :howl(j) =>
        j < i and loudest > 0 and @valley.howl_sound(@howls[j], listener.spot, beat) == loudest
    }

    sound = @valley.howl_sound(howl, listener.spot, beat)
    if sound > loudest {
      cause = :howl(i)
      loudest = sound
    }
  }

  cause
}

// Follows a howl back to the siren. The result has positions in `howls`, beginning with this one.
pub fn Chorus.trace(self, index: Size) -> List<Size> {
  require index < @howls.size
  claim terminates
  claim result.size > 0 and result[0] == index
  claim every step in result { step < @howls.size }
  claim every i in 1..result.size { @howls[result[i - 1]].cause == :howl(result[i]) }
  claim @howls[result[result.size - 1]].cause == :siren

  var steps: List<Size> = [index], current = index
  while @howls[current].cause is :howl(earlier) {
    invariant steps.size > 0 and steps[0] == index and steps[steps.size - 1] == current

    steps.push(earlier)
    current = earlier
  }

  steps
}

// A shy dog never starts unless dogs from two different kennels are reaching it at once.
pub proof fn shy_dogs_need_company(chorus: Chorus, shy: Howl) {
  require chorus.howls.has(shy) and shy.kennel.husky.is_shy()
  claim any one in chorus.howls {
    any other in chorus.howls {
      one.kennel != other.kennel
        and chorus.valley.howl_sound(one, shy.kennel.spot, shy.start) > 0
        and chorus.valley.howl_sound(other, shy.kennel.spot, shy.start) > 0
    }
  }
}
