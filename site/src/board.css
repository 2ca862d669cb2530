svg { display: block; width: 100%; cursor: pointer; touch-action: pinch-zoom }
.tint { fill: white; opacity: 0.4 }
.lifted { filter: drop-shadow(0 0 3px white) drop-shadow(0 0 7px #e5484d) }
.mark path { fill: none; stroke: white; stroke-linecap: round; stroke-linejoin: round }
.mark .rim { stroke-width: 9 }
.mark .ring { fill: #ff8a1f30; stroke: #e05a00; stroke-width: 5 }
.mark circle { fill: #e05a00; stroke: white; stroke-width: 2 }
.mark .tick { stroke-width: 3 }

/* A dark line inside a light one shows on any ground. */
.cursor, .halo { fill: none; stroke: #12162e; stroke-width: 3; stroke-linejoin: round }
.halo { stroke: white; stroke-width: 7 }

svg:focus { outline: none }
svg:focus-visible { outline: 4px solid var(--primary); outline-offset: -4px }
