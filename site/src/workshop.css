.workshop { display: grid; gap: 0.6rem; padding: 0.75rem 0.85rem; border-radius: 14px; background: var(--card) }
footer { display: flex; justify-content: end; gap: 0.5rem }
