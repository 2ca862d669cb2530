// Shows how far one voice gets, and whom it joins up.
import ./arrow { Arrow }
import ./earshot
import ./figures { color_of }
import ./grid { Spot, all_spots }
import ./land { Loudness }
import ./picture { moved_to }
import ./valley { Kennel, Valley }

// Tints each spot that a sound gets to, and writes how loud it is there.
pub view Reach(valley: Valley, from: Spot, loudness: Loudness, color: Literal) {
  <g class="reach" fill={color}>
    for spot in all_spots key spot.index() {
      left = valley.land.carry(loudness, from, spot)
      if left == 0 or valley.land.at(spot) == :ridge { continue }
      <g transform={moved_to(spot)} data-spot="{spot.column}-{spot.row}">
        <path d={picture.hexagon} transform="scale(0.95)" opacity={0.06 + F64(left) * 0.05}/>
        if valley.land.at(spot) != :woods { <text y="5">"{left}"</text> }
      </g>
    }
  </g>
}

// An arrow is solid if that one sound would set its listener off.
pub view Links(valley: Valley, kennel: Kennel) {
  <g class="links">
    for i, link in earshot.heard_by(valley, kennel) + earshot.reached_by(valley, kennel) key i {
      <Arrow
        from={link.from}
        to={link.listener.spot}
        color={color_of(link.singer?.note)}
        weight={if link.is_enough() { :bold } else { :dotted }}
      />
    }
  </g>
}
