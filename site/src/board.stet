// The picture of the valley.
import ./figures { Siren }
import ./hand
import ./grid { all_spots }
import ./home { Home, Tag }
import ./land { Land }
import ./noon
import ./picture { moved_to }
import ./scenery { Backdrop, Lakes, Ridge, Woods }
import ./song
import ./valley { siren_length }
import ./waves { Waves }

pub view Board() {
  live place = hand.draft.valley()

  // They're drawn from back to front, so that they overlap properly.
  live kennels = @place.kennels.sorted_by(kennel => kennel.spot.index())

  <svg
    id="board"
    viewBox="0 0 {picture.width} {picture.height}"
    role="img"
    aria-label="The valley"
    style.--beat="{song.beat_time.ms()}ms"
    on.pointerdown={hand.press(event)}
    on.pointermove={hand.move(event)}
    on.pointerup={hand.release(event)}
    on.pointercancel={hand.cancel(event)}
    on.pointerleave={hand.leave()}
  >
    <Backdrop/>
    <Lakes land={@place.land}/>
    if hand.cursor is some(spot) {
      <path class="cursor" transform={moved_to(spot)} d={picture.hexagon}/>
    }
    <Heights land={@place.land}/>
    if noon.performance is some(sung) and not noon.is_over {
      <Waves chorus={sung} beat={noon.beat} is_moving={noon.is_playing}/>
    }
    <g transform={moved_to(@place.siren)}>
      <Siren is_sounding={noon.is_playing and noon.beat < siren_length}/>
    </g>
    for kennel in @kennels key kennel.husky { <Home kennel={kennel}/> }
    for kennel in @kennels key kennel.husky { <Tag kennel={kennel}/> }
  </svg>
}

view Heights(land: Land) {
  for spot in all_spots key spot.index() {
    if land.at(spot) == :woods { <Woods spot={spot}/> }
    if land.at(spot) == :ridge { <Ridge spot={spot}/> }
  }
}
