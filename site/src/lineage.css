.trace { font-size: 0.85rem }
ol { display: flex; flex-wrap: wrap; margin: 0.2rem 0 0; padding: 0; list-style: none; font-weight: 600 }
li { margin: 0 }
li + li::before { content: "→"; margin-inline: 0.3rem; color: var(--primary) }
small { color: var(--muted-foreground); font-weight: 400 }
