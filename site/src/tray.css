.tray { display: flex; align-items: center; gap: 0.75rem }
.tools { display: flex; margin-inline-start: auto }
.tools [aria-pressed=true] { background: var(--primary); color: var(--primary-foreground) }

.pieces { display: flex; gap: 0.35rem; min-width: 0; overflow-x: auto; padding: 2px; scrollbar-width: thin }

.piece {
  position: relative;
  display: grid;
  flex: none;
  justify-items: center;
  gap: 0.1rem;
  width: 4.1rem;
  padding: 0.35rem 0 0.25rem;
  border: 2px solid transparent;
  border-radius: 12px;
  background: var(--card);
  font-size: 0.8rem;
  cursor: grab;
  touch-action: pan-x;
  user-select: none;
}

.piece :global(svg) { width: 2.5rem; height: 2.5rem }
.piece[aria-pressed=true] { border-color: var(--primary); background: var(--muted) }
.used:not([aria-pressed=true]) > * { opacity: 0.55 }
.left { position: absolute; top: 0; right: 0; padding: 0 0.3rem; border-radius: 1rem; background: var(--muted); font-weight: 700 }

@media (max-width: 860px) {
  .tray { gap: 0.25rem }
  .tools { display: grid; grid-template-columns: auto auto }
}
