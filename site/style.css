@import "stet/look";

/* The layout changes at these breaks, and windows.tests has sizes on both sides of the scene's.
   The pixels are for a browser's usual font.

   Width   22rem     352 px  Narrower, From the field's menu has less padding.
           22.4rem   358 px  Narrower, a wild game's header has no pips.
           26rem     416 px  Narrower, a wild game's pips are smaller.
           34rem     544 px  Wider, a short window's scene has its flower beside its controls.
           40rem     640 px  Narrower, the garden has two rows.
           50rem     800 px  Narrower, a scene has one column, and a lineup has two.
           62rem     992 px  Narrower, the round and the score have a line of their own.
   Height  34rem     544 px  Lower, a window is short. Higher, a phone's greenhouse scrolls under its
                             flower, and an enlarged flower has a margin. */

@palette { color: #fbbf24; gray: warm }

/* The page is a field at dusk, so it's dark whatever the device prefers. */
:root {
  color-scheme: dark;
  --gold: #fbbf24;
  --left: #62d0f5;
  --right: #ff8fb3;
  --squeezed: #e8553d;
  --line: #ffffff22;
  --wash: #ffffff0b;
  --radius: 12px;
  --phone-flower-height: min(max(16rem, 44dvh), 100dvh);
  --font-size: 16px;
  --font-heading: "Iowan Old Style", "Palatino Linotype", Palatino, Georgia, "Liberation Serif", serif;
}

body {
  --background: #101d1a;
  --foreground: #f7f0dd;
  --muted-foreground: #b1bdae;
  --secondary: #2a3d34;
  --muted: #24362e;
  --accent: #344a3f;
  min-height: 100dvh;
  color: var(--foreground);
  background: radial-gradient(ellipse at 32% 45%, #22402f, transparent 70%) var(--background);
}

.page { max-width: 84rem; margin: auto; padding: 0 1.5rem 1.5rem; background: none }

.masthead { display: flex; flex-wrap: wrap; padding-block: 0.5rem; gap: 0.5rem 1rem; align-items: center; justify-content: space-between; min-height: 4.5rem }
.masthead h1 { margin: 0; color: var(--gold); font-size: 1.4rem }

/* A flower on one side, and the words and controls for it on the other. */
.scene {
  display: grid;
  grid-template-columns: minmax(0, max(20rem, 100dvh - 8rem)) minmax(20rem, 26rem);
  gap: 1rem 3.5rem;
  align-items: center;
  justify-content: center;
}

.panel { display: grid; gap: 1.1rem; align-content: center }
.panel :is(h2, p) { margin: 0 }
.panel h2 { font: 700 2rem / 1.1 var(--font-heading); text-wrap: balance }
.panel .headline { font-size: clamp(1.8rem, 4vw, 2.8rem) }
.panel p { color: var(--muted-foreground) }
.panel .points strong { color: var(--gold); font-size: 1.25rem }

.segmented { display: flex; width: 100% }
.segmented button { flex: 1 1 auto; padding-inline: 0.4rem }

.buttons { display: flex; flex-wrap: wrap; gap: 0.6rem }
.buttons > button { flex: 1 1 auto }
.panel > button, .buttons > button { min-height: 2.9rem; font-size: 1rem }
button.primary { border-color: transparent; background: var(--gold); color: #241602; font-weight: 700 }
button.primary:hover { background: #ffd35c }

@media (max-width: 50rem) {
  .page { padding-inline: 1rem }
  .masthead { min-height: 3.5rem }
  .masthead h1 { font-size: 1.05rem }
  .panel { gap: 0.8rem }
  .panel h2 { font-size: 1.5rem }
  .scene { grid-template-columns: minmax(0, 32rem); gap: 0.5rem }
  .scene .flower { max-height: var(--phone-flower-height) }
}

/* In a short window, the flower stays in sight while the controls scroll beside it. */
@media (height < 34rem) and (min-width: 34rem) {
  .scene { grid-template-columns: min(100dvh, 100% - 20rem) minmax(0, 26rem); gap: 1rem; align-items: start }
  /* The margin keeps the page's end from pushing it up, only to drop back when a result comes. */
  .scene > :first-child { position: sticky; top: 0; margin-bottom: -2rem }
  .scene .flower { max-height: none }
}
