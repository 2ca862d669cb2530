// Draws the sound as it spreads over the snow.
import ./chorus { Chorus }
import ./figures { color_of }
import ./picture { center, column_step, moved_to, row_step }
import ./ripples { Ring }
import ./valley { Beat }

// How far apart the rows would be, if the picture weren't squeezed.
const true_row_step = column_step * 0.866
const squeeze = row_step / true_row_step

// While the chorus plays, the rings slide out to where the sound will be on the next beat.
pub view Waves(chorus: Chorus, beat: Beat, is_moving: Bool) {
  live shown = if is_moving { beat + 1 } else { beat }
  live crests = ripples.rings(chorus, @shown).filter(ring => ring.is_crest(@shown))

  <g class="waves" class.moving={is_moving}>
    // The beat is in the key so that each ring's animation starts again.
    for i, ring in @crests key (beat, i) {
      <g transform="{moved_to(ring.source.spot)} scale(1 {squeeze})">
        <path
          d={arcs(ring)}
          stroke={color_of(ring.source.note)}
          stroke-width={2.0 + F64(ring.loudness) * 1.7}
          opacity={0.3 + F64(ring.loudness) * 0.05}
          style.--from={F64(ring.steps - 1) / F64(ring.steps)}
        />
      </g>
    }
  </g>
}

// A ring of spots is a hexagon, but it's drawn as a circle. Each spot has the arc that it covers
// when it's seen from the source, and a little more so that neighbors meet.
fn arcs(ring: Ring) -> Text {
  origin = center(ring.source.spot)
  radius = F64(ring.steps) * (column_step + true_row_step) / 2.0
  var path = ""
  for spot in ring.spots {
    (x, y) = (center(spot).x - origin.x, (center(spot).y - origin.y) / squeeze)
    spread = 0.6 * column_step * true_row_step * F64(ring.steps) / (x * x + y * y)
    (first, last) = (polar(radius, y.atan2(x) - spread), polar(radius, y.atan2(x) + spread))
    path += "M{first}A{radius.round()} {radius.round()} 0 0 1 {last}"
  }

  path
}

fn polar(radius: F64, angle: F64) -> Text {
  "{(radius * angle.cos()).to_fixed(1)} {(radius * angle.sin()).to_fixed(1)}"
}
