/* A scrollbar takes its room from the padding, so that the valley stays put as one comes and goes. */
.page {
  --side: max(1.25rem, (100vw - 1600px) / 2);
  --scrollbar: calc(100vw - 100%);
  padding: 0 calc(var(--side) - var(--scrollbar)) 1rem var(--side);
}

header { display: flex; align-items: center; flex-wrap: wrap; gap: 0.4rem 1.5rem; padding-block: 0.7rem }
h1 { font-size: 1.45rem; font-style: italic; letter-spacing: 0 }
.extras { display: flex; gap: 0.25rem; margin-inline-start: auto }
h2 { font-family: var(--font-heading); font-size: 1.6rem }
h1, h2 { margin: 0 }

/* The picture is as wide as it can be while it and the tray still fit the window's height. */
main {
  display: grid;
  grid-template: "field story" auto "field aside" 1fr / minmax(0, max(34rem, (100dvh - 11.5rem) * 1000 / 680)) clamp(20rem, 27vw, 27rem);
  justify-content: center;
  gap: 0.9rem 1.5rem;
}

.field { grid-area: field; display: grid; align-content: start; grid-template-columns: minmax(0, 1fr); gap: 0.7rem }
.stage { position: relative; overflow: hidden; border-radius: 16px; user-select: none }

.story { grid-area: story; display: grid; gap: 0.35rem }
.story h2 { white-space: pre-wrap; overflow-wrap: anywhere }
.story button { justify-self: start }
.story p { color: var(--muted-foreground) }
summary { min-height: 0; padding: 0; width: fit-content; color: var(--primary); font-weight: 500 }
details { padding: 0; border: 0 }

aside { grid-area: aside; display: grid; align-content: start; grid-template-columns: minmax(0, 1fr); gap: 0.9rem }

@media (max-width: 860px) {
  .page { padding-inline: 0.75rem }
  main { grid-template: "story" "field" "aside" / minmax(0, 1fr) }
  .stage { margin-inline: -0.75rem; border-radius: 0 }
}

/* A finger drags in the valley and the tray, so on a low screen it needs room beside them to scroll.
   That's more than 44px, since a browser gives a touch to the valley if the fingertip grazes it.
   Unlike dvh, svh stays the same as a phone's toolbar slides away. */
@media (max-height: 440px), (orientation: landscape) and (any-pointer: coarse) {
  .field { justify-self: center; width: min(100%, 100vw - 2 * 60px, (100svh - 1rem) * 1000 / 680) }
  .stage { margin-inline: 0; border-radius: 16px }
}
