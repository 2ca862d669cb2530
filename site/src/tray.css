.tray { display: flex; align-items: center; gap: 0.75rem }
.tools { display: flex; margin-inline-start: auto }
.tools [aria-pressed=true] { background: var(--primary); color: var(--primary-foreground) }

.pieces { display: flex; gap: 0.35rem; min-width: 0; flex-wrap: wrap }

.piece {
  position: relative;
  display: grid;
  flex: none;
  justify-items: center;
  gap: 0.1rem;
  width: 4.1rem;
  padding: 0.35rem 0 0.25rem;
  border: 2px solid transparent;
  border-radius: 12px;
  background: var(--card);
  font-size: 0.8rem;
  cursor: grab;
  touch-action: none;
  user-select: none;
}

.piece :global(svg) { width: 2.5rem; height: 2.5rem }
.piece[aria-pressed=true] { border-color: var(--primary); background: var(--muted) }
.used:not([aria-pressed=true]) > * { opacity: 0.55 }
.left { position: absolute; top: 0; right: 0; padding: 0 0.3rem; border-radius: 1rem; background: var(--muted); font-weight: 700 }

/* An open valley has so many pieces that they're made smaller, and wrap. */
.crowded .pieces { gap: 0.25rem }
.crowded .piece { width: 3.2rem; padding: 0.15rem 0 0; gap: 0; font-size: 0.7rem }
.crowded .piece :global(svg) { width: 1.7rem; height: 1.7rem }
.friends { flex-wrap: wrap; gap: 0.25rem 0.75rem; min-height: 4.4rem }
.friends p { color: var(--muted-foreground) }
.friends ul { margin: 0; padding: 0 }
.friends .piece { margin: 0; cursor: auto; touch-action: auto }

@media (max-width: 860px) {
  .crowded { flex-wrap: wrap }
  .crowded .piece { width: 2.95rem }
  .crowded .tools { display: flex }
  .tray { gap: 0.25rem }
  .tools { display: grid; grid-template-columns: auto auto }
}
