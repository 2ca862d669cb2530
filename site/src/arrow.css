path { fill: none; stroke-width: 3.5; stroke-linecap: round; stroke-linejoin: round }
.halo { stroke: white; stroke-width: 7; opacity: 0.75 }
.thin path, .dotted path { stroke-width: 2 }
.thin .halo, .dotted .halo { stroke-width: 4.5; opacity: 0.45 }
.dotted .line { stroke-dasharray: 2 6 }
