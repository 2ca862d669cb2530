// The picture of the valley.
import ./figures { Cabin, Dog, Siren }
import ./grid { Spot, all_spots }
import ./picture { moved_to }
import ./scenery { Backdrop, Lakes, Ridge, Woods }
import ./valley { Kennel, Valley }

pub view Board(valley: Valley) {
  <svg
    class="board"
    viewBox="0 0 {picture.width} {picture.height}"
    role="img"
    aria-label="The valley"
  >
    <Backdrop/>
    <Lakes land={valley.land}/>
    for spot in all_spots key spot.index() { <Standing valley={valley} spot={spot}/> }
  </svg>
}

// Whatever stands on a spot. These are drawn from back to front, so that they overlap properly.
view Standing(valley: Valley, spot: Spot) {
  if valley.land.at(spot) == :woods { <Woods spot={spot}/> }
  if valley.land.at(spot) == :ridge { <Ridge spot={spot}/> }
  if valley.siren == spot {
    <g transform={moved_to(spot)}><Siren is_sounding={false}/></g>
  }
  if valley.kennels.first_where(kennel => kennel.spot == spot) is some(kennel) {
    <Home kennel={kennel}/>
  }
}

view Home(kennel: Kennel) {
  <g class="home" data-dog={kennel.husky.label} transform={moved_to(kennel.spot)}>
    <g transform="translate(-9 8)"><Cabin husky={kennel.husky} is_lit={false}/></g>
    <g transform="translate(15 14)">
      <Dog husky={kennel.husky} pose={:waiting}/>
    </g>
  </g>
}
