// Falling snow, and an aurora that brightens as dogs join in.

// `glow` goes from 0 to 1.
pub view Weather(glow: F64) {
  <div class="weather" aria-hidden="true">
    <div class="aurora" style.opacity={glow}><i></i><i></i><i></i></div>
    <div class="snowfall"></div>
  </div>
}
