.legend { display: grid; gap: 0.5rem; color: var(--muted-foreground); font-size: 0.85rem }
.legend ul { display: grid; grid-template-columns: repeat(4, 1fr); margin: 0; padding: 0; list-style: none }
.legend li { display: grid; justify-items: center; margin: 0; font-size: 0.8rem }
.legend :global(svg) { width: 2.4rem; margin-bottom: 0.2rem }
b { color: var(--foreground) }

.help { display: grid; gap: 0.8rem }
.help > ul { margin: 0; font-size: 0.9rem }
header { display: flex; align-items: center; justify-content: space-between }
h2 { margin: 0; font-family: var(--font-heading); font-size: 1.5rem }
h3 { margin: 0; font-size: 1rem }
.roomy { width: 44rem; max-width: calc(100vw - 1.5rem) }
.help :global(dl.shortcuts) { font-size: 0.85rem }
