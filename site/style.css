@import "stet/look";

@palette { color: #fbbf24; gray: warm }

/* The page is a field at dusk, so it's dark whatever the device prefers. */
:root {
  color-scheme: dark;
  --background: #101d1a;
  --foreground: #f7f0dd;
  --muted-foreground: #b1bdae;
  --gold: #fbbf24;
  --left: #62d0f5;
  --right: #ff8fb3;
  --squeezed: #ff7a5c;
  --line: #ffffff22;
  --wash: #ffffff0b;
  --radius: 12px;
  --font-size: 16px;
  --font-heading: "Iowan Old Style", "Palatino Linotype", Palatino, Georgia, "Liberation Serif", serif;
}

body {
  min-height: 100dvh;
  background: radial-gradient(ellipse at 32% 45%, #22402f, transparent 70%) var(--background);
}

/* A flower on one side, and the words and controls for it on the other. */
.scene {
  display: grid;
  grid-template-columns: minmax(0, max(20rem, 100dvh - 8rem)) minmax(20rem, 26rem);
  gap: 1rem 3.5rem;
  align-items: center;
  justify-content: center;
}

@media (max-width: 50rem) {
  .scene { grid-template-columns: minmax(0, 32rem) }
}
