// Falling snow, and an aurora that brightens as dogs join in.

// `glow` goes from 0 to 1.
pub view Weather(glow: F64) {
  <div class="weather" aria-hidden="true">
    <div class="aurora" style.opacity={glow}><i></i><i></i><i></i></div>
    // The flakes are drawn twice, one set above the other, so that the fall has no seam.
    <svg class="snowfall" viewBox="0 0 1000 1360">
      for i in 0..120 {
        flake = i % 60
        <circle
          cx={(flake * flake * 71 + flake * 313) % 997}
          cy={(flake * 421) % 680 + i / 60 * 680}
          r={1.0 + F64(flake % 4) * 0.4}
        />
      }
    </svg>
  </div>
}
