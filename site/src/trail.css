nav { display: flex; flex-wrap: wrap; gap: 0.35rem }

button {
  display: flex;
  align-items: center;
  justify-content: center;
  gap: 0.3rem;
  min-width: 2.1rem;
  height: 2.1rem;
  padding-inline: 0.45rem;
  border: 2px solid transparent;
  border-radius: 2rem;
  background: var(--card);
  color: var(--muted-foreground);
  font-weight: 650;
  white-space: nowrap;
}

button:hover { background: var(--muted) }
button.won { background: var(--aurora); color: #0b2a26 }
button[aria-current=true] { outline: 2px solid var(--primary); outline-offset: 1px }
button[aria-current=true]:not(.won) { color: var(--foreground) }
button:focus-visible { outline: 2px solid white }

@media (max-width: 860px) {
  nav { order: 1; width: 100%; justify-content: space-between; gap: 0.25rem 0 }
  button { min-width: 1.9rem; height: 1.9rem; padding-inline: 0.2rem }
  span { display: none }
}
