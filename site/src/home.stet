// A dog at its cabin, as it is on the beat that's showing.
import ./figures { Cabin, Dog, Pose, color_of }
import ./grid { Spot, columns, distance }
import ./huskies { Husky }
import ./noon
import ./outcome
import ./picture { moved_to }
import ./valley { Kennel }

fn pose_of(husky: Husky) -> Pose {
  sung = noon.performance else return :waiting
  current = outcome.current_howl(sung, husky, noon.beat) else return :waiting
  if noon.beat < sung.howls[current].end() { :howling } else { :resting }
}

fn has_joined(husky: Husky) -> Bool {
  outcome.times_sung(noon.performance else return false, husky, noon.beat) > 0
}

fn hearing(kennel: Kennel) -> Int? {
  outcome.tag_figure(try noon.performance, kennel, noon.beat, noon.is_over)
}

pub view Home(kennel: Kennel) {
  live pose = pose_of(kennel.husky)

  <g
    class="home"
    data-dog={kennel.husky.label}
    data-pose={@pose.name}
    transform={moved_to(kennel.spot)}
  >
    <ellipse class="glow" cy="4" rx="44" ry="32" fill={color_of(kennel.husky.note)}/>
    <g transform="translate(-10 8)">
      <Cabin husky={kennel.husky} is_lit={has_joined(kennel.husky)}/>
    </g>
    <g transform="translate(15 13)"><Dog husky={kennel.husky} pose={@pose}/></g>
  </g>
}

// A cabin that hasn't been built yet.
pub view Proposal(kennel: Kennel) {
  <g class="proposal" transform={moved_to(kennel.spot)} opacity="0.65">
    <g transform="translate(-10 8)"><Cabin husky={kennel.husky} is_lit={false}/></g>
    <g transform="translate(15 13)"><Dog husky={kennel.husky} pose={:waiting}/></g>
  </g>
}

// The dog's name and its threshold, with how much of that it's hearing. An overprint is just the
// digits, in the same place.
pub view Tag(kennel: Kennel, kennels: [Kennel], is_overprint: Bool = false) {
  live heard = hearing(kennel)
  live need = if @heard is some(heard) {
    "{heard}/{kennel.husky.threshold}"
  } else {
    "{kennel.husky.threshold}"
  }

  live name_width = F64(kennel.husky.label.size) * 7.4 + 12.0
  live need_width = F64(@need.size) * 7.0 + 11.0

  <g
    class={if is_overprint { "overprint" } else { "tag" }}
    class.shy={kennel.husky.is_shy()}
    class.short={@heard is not none}
    class.cramped={has_neighbor(kennel.spot, kennels, 1)}
    class.snug={has_neighbor(kennel.spot, kennels, 2) or not (0 < kennel.spot.column < columns - 1)}
    data-tag={if is_overprint { none } else { kennel.husky.label }}
    aria-hidden={is_overprint}
    transform={moved_to(kennel.spot)}
  >
    <g class="sized">
      if not is_overprint {
        <g class="name" transform="translate({(@name_width - @need_width) / 2.0} 17)">
          <rect
            class="plate"
            x={-@name_width}
            width={@name_width + @need_width}
            height="18"
            rx="9"
          />
          <text x={1.0 - @name_width / 2.0} y="13.5">{kennel.husky.label}</text>
        </g>
      }
      <g class="number" style.--beside-name="{@name_width / 2.0}px">
        if not is_overprint {
          <rect class="need" x={-@need_width / 2.0} y="17" width={@need_width} height="18" rx="9"/>
        }
        <text class="figure" y="30.5">{@need}</text>
      </g>
    </g>
  </g>
}

fn has_neighbor(spot: Spot, kennels: [Kennel], steps: Int) -> Bool {
  kennels.any(other => other.spot.row == spot.row and distance(spot, other.spot) == steps)
}
