// The picture of the valley.
import ./figures { Siren, color_of }
import ./grid { Spot, all_spots }
import ./hand
import ./home { Home, Proposal, Tag }
import ./keys
import ./land { Land }
import ./lineage { Beginnings, TraceArrows }
import ./maker
import ./noon
import ./picture { moved_to }
import ./reach { Links, Reach }
import ./scenery { Backdrop, Lakes, Ridge, Woods }
import ./song
import ./spotlight
import ./valley { siren_length, siren_loudness }
import ./waves { Waves }

pub view Board() {
  <svg
    id="board"
    viewBox="0 0 {picture.width} {picture.height}"
    role="application"
    tabindex="0"
    aria-label="The valley"
    style.--beat="{song.beat_time.ms()}ms"
    on.pointerdown={hand.press_in_valley(event)}
    on.pointermove={hand.move(event)}
    on.pointerup={hand.release(event)}
    on.pointercancel={hand.notice_cancel(event)}
    on.pointerleave={hand.leave()}
    on.blur={hand.leave()}
    on.keydown={keys.press_on_board(event)}
  >
    <Backdrop/>
    <Lakes land={hand.valley.land}/>
    if not noon.is_playing and not spotlight.is_tracing { <Range/> }
    <CursorPart part="tint"/>
    if noon.performance is some(sung) and not noon.is_over {
      <Waves chorus={sung} beat={noon.beat} is_moving={noon.is_playing}/>
    }
    <Heights land={hand.valley.land}/>
    <g id="siren" class.lifted={hand.tool == :siren} transform={moved_to(hand.valley.siren)}>
      <Siren is_sounding={noon.is_playing and noon.beat < siren_length}/>
    </g>
    if hand.tool == :siren and hand.cursor is some(spot) and hand.draft.is_free(spot) {
      <g class="proposal" transform={moved_to(spot)} opacity="0.65"><Siren is_sounding={false}/></g>
    }
    for kennel in hand.valley.kennels key kennel.husky { <Home kennel={kennel}/> }
    if spotlight.proposal is some(kennel) { <Proposal kennel={kennel}/> }
    <Arrows/>
    for mark in maker.marked key mark.spot.index() { <Mark spot={mark.spot}/> }
    <CursorPart part="halo"/>
    for kennel in hand.valley.kennels key kennel.husky {
      <Tag kennel={kennel} kennels={hand.valley.kennels}/>
    }
    <CursorPart part="cursor"/>
    if hand.cursor is not none {
      for kennel in hand.valley.kennels key kennel.husky {
        <Tag kennel={kennel} kennels={hand.valley.kennels} is_overprint={true}/>
      }
    }
  </svg>
  <p class="sr-only" aria-live="polite">{keys.describe_cursor()}</p>
}

// The cursor is a tint on the ground, a halo over all that stands there, and a line over the tags.
// Their numbers are then printed again, so that the line hides none.
view CursorPart(part: Literal) {
  if hand.cursor is some(spot) {
    <path class={part} transform={moved_to(spot)} d={picture.hexagon}/>
  }
}

// A piece that's to be handed over has a ring round it, and a tick.
view Mark(spot: Spot) {
  <g class="mark" data-mark="{spot.column}-{spot.row}" transform={moved_to(spot)}>
    <path class="rim" d={picture.hexagon}/>
    <path class="ring" d={picture.hexagon}/>
    <circle cx="-11" cy="-9" r="12"/>
    <path class="tick" d="M-17 -9l4 5 8 -10"/>
  </g>
}

// The reach of the siren if the pointer is on it, and otherwise of the dog in the spotlight.
view Range() {
  if hand.cursor == hand.valley.siren {
    <Reach
      valley={hand.valley}
      from={hand.valley.siren}
      loudness={siren_loudness}
      color={color_of(none)}
    />
  } else if spotlight.kennel is some(kennel) {
    <Reach
      valley={hand.valley}
      from={kennel.spot}
      loudness={kennel.husky.voice.loudness}
      color={color_of(kennel.husky.note)}
    />
  }
}

// Only one set of arrows is drawn at a time, or the valley would be a tangle.
view Arrows() {
  if noon.performance is some(sung) and spotlight.is_tracing {
    <TraceArrows chorus={sung} steps={spotlight.trace}/>
  } else if spotlight.kennel is some(kennel) and not noon.is_playing {
    <Links valley={hand.valley} kennel={kennel}/>
  } else if noon.performance is some(sung) {
    <Beginnings chorus={sung} beat={noon.beat}/>
  }
}

view Heights(land: Land) {
  for spot in all_spots key spot.index() {
    if land.at(spot) == :woods { <Woods spot={spot}/> }
    if land.at(spot) == :ridge { <Ridge spot={spot}/> }
  }
}
