.verdict { display: flex; align-items: center; gap: 0.75rem }
.verdict:has(p) { margin-top: 0.8rem; padding: 0.6rem 0.85rem; border-radius: 12px; background: var(--card) }
.verdict.won { background: #12403f; box-shadow: inset 0 0 0 1px var(--aurora) }
strong { display: block; color: var(--aurora); font-family: var(--font-heading); font-size: 1.1rem }
button { flex: none; margin-inline-start: auto; border: 0; background: var(--aurora); color: #0b2a26 }
