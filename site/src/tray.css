.tray { display: flex; align-items: center; gap: 0.75rem }
.tools { display: flex; margin-inline-start: auto }
.tools [aria-pressed=true] { background: var(--primary); color: var(--primary-foreground) }

.pieces { display: flex; gap: 0.35rem; min-width: 0; flex-wrap: wrap }

.piece {
  position: relative;
  display: grid;
  flex: none;
  justify-items: center;
  gap: 0.1rem;
  width: 4.1rem;
  padding: 0.35rem 0 0.25rem;
  border: 2px solid transparent;
  border-radius: 12px;
  background: var(--card);
  font-size: 0.8rem;
  cursor: grab;
  touch-action: none;
  user-select: none;
}

.piece :global(svg) { width: 2.5rem; height: 2.5rem }
.piece[aria-pressed=true] { border-color: var(--primary); background: var(--muted) }
.used:not([aria-pressed=true]) > * { opacity: 0.55 }
.left { position: absolute; top: 0; right: 0; padding: 0 0.3rem; border-radius: 1rem; background: var(--muted); font-weight: 700 }

/* An open valley has so many pieces that they're made smaller, and wrap. */
.crowded .pieces { gap: 0.25rem }
.crowded .piece { width: 3.2rem; padding: 0.15rem 0 0; gap: 0; font-size: 0.7rem }
.crowded .piece :global(svg) { width: 1.7rem; height: 1.7rem }

/* The heading has a line to itself, so that no button moves when its words change. */
.friends { display: grid; align-content: start; gap: 0.25rem }
.friends p { color: var(--muted-foreground) }
.friends ul { margin: 0; padding: 0 }
.friends .piece { margin: 0; cursor: auto; touch-action: auto }

.supply { display: flex; margin: 0; border-radius: 12px; background: var(--card) }
.supply button { flex: none; width: 2.25rem; min-width: 0; height: auto; padding: 0; font-size: 1.25rem; touch-action: manipulation }
.supply .piece { flex: auto; width: 2.75rem; padding: 0.15rem 0 0; gap: 0; border-inline: 0; line-height: 1.25 }
.supply .piece :global(svg) { width: 1.7rem; height: 1.7rem }
.supply .left { position: static; padding: 0; background: none; font-size: 1rem }
.none :global(svg) { opacity: 0.4 }

@media (max-width: 860px) {
  .crowded { flex-wrap: wrap }
  .crowded .piece { width: 2.95rem }
  .crowded .tools { display: flex }
  .tray { gap: 0.25rem }
  .tools { display: grid; grid-template-columns: auto auto }
}

/* On a phone, the three counts share a row under the dogs. */
@media (max-width: 480px) {
  .friends .pieces { display: grid; grid-template-columns: repeat(6, minmax(0, 1fr)); gap: 0.25rem }
  .friends .piece { width: auto; min-width: 0 }
  .supply { grid-column: span 2 }
  .supply button { width: 30% }
  .piece + .supply { grid-column: 1 / span 2 }
}
