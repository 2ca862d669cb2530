nav { display: flex; flex: 1 1 25rem; flex-wrap: wrap; gap: 0.35rem; min-width: 0 }

button {
  display: flex;
  align-items: center;
  justify-content: center;
  gap: 0.3rem;
  min-width: 2.1rem;
  height: 2.1rem;
  padding-inline: 0.45rem;
  border: 2px solid transparent;
  border-radius: 2rem;
  background: var(--card);
  color: var(--muted-foreground);
  font-weight: 650;
  white-space: nowrap;
}

button:hover { background: var(--muted) }
button.won { background: var(--aurora); color: #0b2a26 }
button[aria-current=true] { outline: 2px solid var(--primary); outline-offset: 1px }
button[aria-current=true]:not(.won) { color: var(--foreground) }
button:focus-visible { outline: 2px solid white }

.friends-puzzles { display: contents }
.friends-puzzles button { max-width: 20rem; padding-inline: 0.6rem; font-size: 0.85rem }
.friends-puzzles :global(svg) { flex: none }
bdi { overflow: hidden; text-overflow: ellipsis }

@media (max-width: 860px) {
  nav { order: 1; flex-basis: 100%; justify-content: space-between; gap: 0.25rem 0 }
  button { min-width: 1.9rem; height: 1.9rem; padding-inline: 0.2rem }
  span { display: none }

  /* A finger gets no tooltip, so a title has two lines. */
  .friends-puzzles:has(button) { display: grid; grid-template-columns: repeat(auto-fill, minmax(9.5rem, 1fr)); gap: 0.3rem; width: 100%; margin-top: 0.15rem }
  .friends-puzzles button { justify-content: start; height: 2.2rem; padding-inline: 0.45rem; border-radius: 0.8rem; font-size: 0.75rem }
  bdi { display: -webkit-box; -webkit-box-orient: vertical; -webkit-line-clamp: 2; line-height: 1.15; text-align: start; white-space: normal; overflow-wrap: anywhere }
}
