.workshop { display: grid; gap: 0.6rem; padding: 0.75rem 0.85rem; border-radius: 14px; background: var(--card) }
footer { display: flex; justify-content: end; gap: 0.5rem }

fieldset { display: flex; flex-flow: row wrap; align-items: center; gap: 0.25rem 1rem; margin: 0; padding: 0; border: 0 }
legend { float: inline-start; width: auto; margin: 0; padding: 0; font-size: inherit }
label { max-width: none }

.offer p { color: var(--primary); overflow-wrap: anywhere }
.offer .cut { color: var(--muted-foreground); font-size: 0.85rem }
