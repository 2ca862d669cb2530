path { fill: none; stroke-linecap: round }
.moving path { animation: spread var(--beat) linear }

@keyframes spread { from { transform: scale(var(--from)) } }

@media (prefers-reduced-motion: reduce) { .moving path { animation: none } }
