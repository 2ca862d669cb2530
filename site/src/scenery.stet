// The sky, the snow, and the three kinds of ground.
import ./grid { Spot, all_spots, distance }
import ./land { Land, Terrain }
import ./picture { center, moved_to, wobble }

// It's noon in the far north, so the sun only just shows.
pub view Backdrop() {
  <g>
    <defs>
      <linearGradient id="sky" x2="0" y2="1">
        <stop offset="0" stop-color="#1c2456"/>
        <stop offset="0.5" stop-color="#5d5596"/>
        <stop offset="0.8" stop-color="#e396a3"/>
        <stop offset="1" stop-color="#ffd3a1"/>
      </linearGradient>
      <linearGradient id="snow" x2="0" y2="1">
        <stop offset="0" stop-color="#f3dfe6"/>
        <stop offset="0.25" stop-color="#e2e4f6"/>
        <stop offset="1" stop-color="#c5d2ee"/>
      </linearGradient>
      <radialGradient id="sun">
        <stop offset="0.2" stop-color="#fff6dc"/>
        <stop offset="0.23" stop-color="#ffd9a0" stop-opacity="0.7"/>
        <stop offset="1" stop-color="#ffb199" stop-opacity="0"/>
      </radialGradient>
    </defs>
    <rect width="1000" height="125" fill="url(#sky)"/>
    for i in 0..40 {
      <circle
        cx={(i * i * 53 + i * 197) % 1000}
        cy={(i * 37) % 53 + 4}
        r={0.6 + F64(i % 3) * 0.3}
        fill="white"
        opacity="0.6"
      />
    }
    <circle cx="520" cy="96" r="95" fill="url(#sun)"/>
    <path
      fill="#8178b0"
      d="M0 70 45 48 90 76 150 42 215 84 262 64 330 96 385 80 470 108 560 104 630 78 680 94 750 56 800 78 865 38 930 72 965 56 1000 74V130H0Z"
    />
    <path
      fill="#c3add0"
      d="M45 48 90 76 62 70 56 82ZM150 42 215 84 176 74 166 90ZM262 64 330 96 280 86ZM750 56 680 94 730 82 738 90ZM865 38 800 78 840 68 850 86ZM630 78 560 104 612 96Z"
    />
    <path fill="#b9aed6" d="M0 104Q110 84 230 106T500 114T760 104T1000 98V135H0Z"/>
    <path fill="url(#snow)" d="M0 120Q140 104 300 117T620 117T1000 114V680H0Z"/>
    for spot in all_spots key spot.index() {
      if wobble(spot, 5) > 0.65 {
        <path class="drift" transform={moved_to(spot)} d="M-34 22Q-8 8 30 20Q0 15 -34 22Z"/>
      }
    }
  </g>
}

// Thick, round lines from each spot of ice to its neighbors run together into lakes.
pub view Lakes(land: Land) {
  live ice = all_spots.filter(spot => land.at(spot) == :ice)
  live outline = @ice.map(spot => strokes_from(spot, @ice)).join(" ")

  <g>
    <path class="shore" d={@outline}/>
    <path class="bank" d={@outline}/>
    <path class="ice" d={@outline} transform="translate(0 2)"/>
    for spot in all_spots key spot.index() {
      is_island = land.at(spot) != :ice and @ice.count(other => distance(spot, other) == 1) >= 5
      if is_island {
        <ellipse class="island" transform={moved_to(spot)} cy="3" rx="39" ry="27"/>
      }
    }
    for spot in @ice key spot.index() {
      <g transform={moved_to(spot)}>
        <path
          class="glint"
          transform="translate({wobble(spot, 1) * 8.0} {wobble(spot, 2) * 7.0})"
          d="M-12 5 0 -5M-2 7 11 -4"
        />
      </g>
    }
  </g>
}

fn strokes_from(spot: Spot, ice: [Spot]) -> Text {
  from = center(spot)
  near = ice.filter(other => distance(spot, other) == 1 and other.index() > spot.index())
  "M{from.x - 4.0} {from.y}h8"
    + near.map(other => "M{from.x} {from.y}L{center(other).x} {center(other).y}").join("")
}

pub view Woods(spot: Spot) {
  <g class="woods" transform={moved_to(spot)}>
    <Pine x={wobble(spot, 1) * 7.0} y={-4.0} size={1.0 + wobble(spot, 2) * 0.12}/>
    <Pine x={-17.0 + wobble(spot, 3) * 3.0} y={11.0} size={0.85 + wobble(spot, 4) * 0.15}/>
    <Pine x={16.0 + wobble(spot, 5) * 3.0} y={17.0} size={0.9 + wobble(spot, 6) * 0.15}/>
  </g>
}

view Pine(x: F64, y: F64, size: F64) {
  <g transform="translate({x} {y}) scale({size})">
    <ellipse class="shadow" cy="2" rx="14" ry="4.5"/>
    <path fill="#4d3a3c" d="M-2 -5h4v7h-4Z"/>
    <path fill="#1f4a55" d="M0 -38 8 -24H5L11 -13H8L15 -2Q0 1 -15 -2L-8 -13H-11L-5 -24H-8Z"/>
    <path fill="#2f6a6b" d="M0 -38 8 -24H5L11 -13H8L15 -2Q7 0 1 0Z"/>
    <path
      fill="#f6f4ff"
      d="M0 -39 6 -27 2 -29 -1 -26 -6 -27ZM5 -23 10 -14 4 -16 0 -14 -3 -18ZM-8 -12 -13 -4 -7 -6 -3 -4 2 -8Z"
    />
  </g>
}

pub view Ridge(spot: Spot) {
  <g class="ridge" transform={moved_to(spot)}>
    <g transform="translate(0 20) skewX({wobble(spot, 1) * 7.0}) scale(1 {1.0 + wobble(spot, 2) * 0.16})">
      <path class="shadow" d="M-41 -1Q0 14 41 -1Z"/>
      <path
        fill="#565c8f"
        stroke="#6a6fa5"
        stroke-linejoin="round"
        stroke-width="1.6"
        d="M-40 -1 -24 -30 -17 -27 -2 -58 14 -33 21 -36 40 -1Q0 7 -40 -1Z"
      />
      <path fill="#8385b6" d="M-2 -58 14 -33 21 -36 40 -1Q22 3 9 3L2 -16 6 -28Z"/>
      <path
        fill="#b9c0ea"
        d="M-2 -58 -17 -27 -9 -33 -5 -24 0 -32 6 -28ZM-24 -30 -30 -19 -23 -22 -17 -27Z"
      />
      <path fill="#fff3f1" d="M-2 -58 14 -33 21 -36 28 -23 20 -27 15 -21 11 -30 6 -28Z"/>
    </g>
  </g>
}

// A small picture of one kind of ground.
pub view Sample(terrain: Terrain) {
  live spot = all_spots[0]

  <svg viewBox="{center(@spot).x - 44.0} {center(@spot).y - 52.0} 88 88" aria-hidden="true">
    <g transform={moved_to(@spot)}>
      <circle cy="-8" r="43" fill={if terrain == :ice { "#a5dcee" } else { "#dfe4f7" }}/>
      if terrain == :ice {
        <path class="glint" transform="scale(2)" d="M-12 1 0 -9M-2 3 11 -8"/>
      }
    </g>
    if terrain == :woods { <Woods spot={@spot}/> }
    if terrain == :ridge { <Ridge spot={@spot}/> }
  </svg>
}
