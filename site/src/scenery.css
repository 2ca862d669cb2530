.shadow { fill: #5a68a8; opacity: 0.22 }
.drift { fill: #9fadd9; opacity: 0.35 }

.shore, .bank, .ice, .glint { fill: none; stroke-linecap: round }
.shore { stroke: #f7f7ff; stroke-width: 60 }
.bank { stroke: #7fb0d8; stroke-width: 52 }
.ice { stroke: #a5dcee; stroke-width: 48 }
.glint { stroke: white; stroke-width: 1.5; opacity: 0.6 }
.island { fill: #e2e4f6; stroke: #f7f7ff; stroke-width: 4 }
