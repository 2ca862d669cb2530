// Draws the sound as it spreads over the snow.
import math { pi }
import ./chorus { Chorus }
import ./figures { color_of }
import ./picture { center, moved_to }
import ./ripples { Ring }
import ./valley { Beat }

// While the chorus plays, the rings slide out to where the sound will be on the next beat.
pub view Waves(chorus: Chorus, beat: Beat, is_moving: Bool) {
  live rings = ripples.rings(chorus, if is_moving { beat + 1 } else { beat })

  <g class="waves" class.moving={is_moving}>
    // The beat is in the key so that each ring's animation starts again.
    for i, ring in @rings key (beat, i) {
      <g transform={moved_to(ring.origin)}>
        <path
          d={arcs(ring)}
          stroke={color_of(ring.note)}
          stroke-width={1.5 + F64(ring.loudness) * 0.9}
          opacity={0.25 + F64(ring.loudness) * 0.09}
          style.--from={F64(ring.steps - 1) / F64(ring.steps)}
        />
      </g>
    }
  </g>
}

// A short arc through each of the ring's spots, around its origin.
fn arcs(ring: Ring) -> Text {
  origin = center(ring.origin)
  spread = 0.72 * pi / F64(6 * ring.steps)
  var path = ""
  for spot in ring.spots {
    radius = origin.distance_to(center(spot))
    angle = (center(spot).y - origin.y).atan2(center(spot).x - origin.x)
    size = radius.to_fixed(0)
    path += "M{polar(radius, angle - spread)}A{size} {size} 0 0 1 {polar(radius, angle + spread)}"
  }

  path
}

fn polar(radius: F64, angle: F64) -> Text {
  "{(radius * angle.cos()).to_fixed(1)} {(radius * angle.sin()).to_fixed(1)}"
}
