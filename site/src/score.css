.score { --lane: 1.05rem; display: grid; gap: 0.3rem; padding: 0.7rem 0.85rem; border-radius: 14px; background: var(--card) }
.crowded { --lane: 0.85rem }

.lane, .slider { display: grid; grid-template-columns: 4.6rem minmax(0, 1fr); align-items: center; gap: 0 }
.lane { height: var(--lane) }
span { color: var(--foreground); font-size: 0.75rem; font-weight: 400; line-height: 1; white-space: nowrap }
small, p { color: var(--muted-foreground); font-size: 0.65rem }
p { font-size: 0.8rem }
.dinner { color: var(--primary); font-weight: 600 }
.beat { font-weight: 700; font-variant-numeric: tabular-nums }
input { width: 100%; min-width: 0; min-height: 0; height: 1.4rem; margin: 0 }

.track { position: relative; height: calc(var(--lane) - 3px); border-radius: 4px; background: #ffffff0a }
.track > * { position: absolute; background: currentColor }
i { top: calc(50% - 1px); height: 2px; opacity: 0.45 }
button { top: 0; height: 100%; min-width: 4px; min-height: 0; padding: 0; border-radius: 1rem; color: inherit }
.on-trace { box-shadow: 0 0 0 1.5px white }
