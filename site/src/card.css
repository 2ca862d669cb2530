.dog-card { display: grid; gap: 0.5rem; padding: 0.75rem 0.85rem; border-radius: 14px; background: var(--card) }
header { display: flex; align-items: center; gap: 0.7rem }
header :global(svg) { flex: none; width: 3.1rem }
h3 { margin: 0; font-family: var(--font-heading); font-size: 1.2rem }
header p { color: var(--muted-foreground); font-size: 0.9rem }

dl { display: flex; justify-content: space-between; gap: 0.5rem; margin: 0 }
dt, small, .link-list span { color: var(--muted-foreground); font-size: 0.8rem; font-weight: 400 }
dd { margin: 0; font-size: 1.1rem; font-weight: 700 }

.advice { color: var(--primary) }
.link-list { display: grid; grid-template-columns: 3.6rem 1fr; align-items: baseline }
ul { display: flex; flex-wrap: wrap; gap: 0.25rem; margin: 0; padding: 0; list-style: none }
li { margin: 0; padding: 0 0.45rem; border: 1px dashed #6970a6; border-radius: 1rem; font-size: 0.8rem }
.enough { border: 1px solid var(--aurora); color: var(--aurora) }
.nobody { padding: 0; border-color: transparent }
