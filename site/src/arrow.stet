// An arrow from one spot to another.
import math
import ./grid { Spot }
import ./picture { center }

pub type Weight = bold | thin | dotted

// An arrow bows to its left, so that one going the other way doesn't hide it.
pub view Arrow(from: Spot, to: Spot, color: Literal, weight: Weight) {
  live start = center(from)
  live length = @start.distance_to(center(to))
  live degrees = (center(to).y - @start.y).atan2(center(to).x - @start.x) * 180.0 / math.pi
  live gap = min(30.0, @length * 0.3)
  live tip = @length - @gap
  live line = "M{@gap} -7Q{@length / 2.0} {-7.0 - (@tip - @gap) * 0.12} {@tip} -7"
  live head = "m-8 -8 8 8 -11 3"

  <g class="arrow {weight.name}" transform="translate({@start.x} {@start.y}) rotate({@degrees})">
    <path class="halo" d="{@line}{@head}"/>
    <path class="line" d={@line} stroke={color}/>
    <path d="M{@tip} -7{@head}" stroke={color}/>
  </g>
}
