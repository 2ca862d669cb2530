svg { display: block; width: 100%; cursor: pointer; touch-action: pinch-zoom }
.tint { fill: white; opacity: 0.4 }
.lifted { filter: drop-shadow(0 0 3px white) drop-shadow(0 0 7px #e5484d) }

/* A dark line inside a light one shows on any ground. */
.cursor, .halo { fill: none; stroke: #12162e; stroke-width: 3; stroke-linejoin: round }
.halo { stroke: white; stroke-width: 7 }

svg:focus { outline: none }
svg:focus-visible { outline: 4px solid var(--primary); outline-offset: -4px }
