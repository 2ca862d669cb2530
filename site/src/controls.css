.controls { display: flex; align-items: center; gap: 0.5rem 1rem; flex-wrap: wrap }
.siren-button { min-width: 11.5rem; min-height: 2.9rem; font-size: 1.05rem; font-weight: 650; border-radius: 2rem }
.tally { color: var(--muted-foreground); font-variant-numeric: tabular-nums }
.tally strong { color: var(--foreground); font-size: 1.25rem }
