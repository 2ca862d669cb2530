@import "stet/look";

@palette { color: #ffc46b; gray: cool }

/* The page is always dark, like a winter noon in the far north. */
:root.dark {
  --background: #12162e;
  --card: #1c2143;
  --popover: #1c2143;
  --muted: #262c55;
  --secondary: #2e3566;
  --accent: #2e3566;
  --border: #343b6b;
  --foreground: #f1f0fb;
  --muted-foreground: #b0b6d9;
  --aurora: #6ff0c0;
  --font-size: 15px;
  --radius: 12px;
  --font-heading: "Iowan Old Style", "Palatino Linotype", Palatino, Georgia, serif;
}

p, details, label { margin: 0 }

/* Here the valley runs from edge to edge, so it would change size if a scrollbar came or went. */
@media (max-width: 860px) {
  :root { overflow-y: scroll }
}
