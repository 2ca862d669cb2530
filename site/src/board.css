svg { display: block; width: 100%; cursor: pointer; touch-action: pinch-zoom }
.cursor { fill: white; fill-opacity: 0.4; stroke: #3b4374; stroke-width: 2; stroke-linejoin: round }
svg:focus { outline: none }
svg:focus-visible { outline: 4px solid var(--primary); outline-offset: -4px }
