// The level that's being played, and how the player is doing in it.
import ./levels
import ./noon
import ./outcome
import ./plan { Plan }

pub live level = levels.puzzles[0]
pub live layout = Plan(@level.site(), @level.first_placements())

// This counts the newcomers, whether or not they have cabins yet.
pub live dog_count = @layout.site.fixed.kennels.size + @level.newcomers.size

pub live joined = if noon.performance is some(sung) {
  outcome.joined(sung, @level.times, noon.beat)
} else {
  0
}

pub fn sound_siren() { noon.play(@layout.valley()) }
