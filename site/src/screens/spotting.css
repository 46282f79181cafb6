.spotting { display: grid; gap: 1rem; justify-items: center; padding-top: max(0.5rem, 50dvh - 24rem); text-align: center }
.panel { max-width: 38rem }
.panel:first-child { align-content: start; gap: 0.6rem; min-height: 6rem }
[tabindex="-1"] { outline: none }
.panel.onward { grid-template-columns: auto 12rem; gap: 1.5rem; align-items: center }

.lineup { display: flex; flex-wrap: wrap; justify-content: center; width: 100% }

/* A row of heads is no taller than lets the round fit the window once one is picked. 24.25rem is
   what the rest takes, with a little to spare: 12 for the header and the heading, about 6 for the
   words under a head, and 5.5 for Next round and the page's end. A head under 12rem would be hard to
   judge, so a shorter window scrolls. */
.suspect {
  width: min(100% / var(--heads), max(12rem, 100dvh - 24.25rem));
  padding: 0.25rem 0.25rem 0.6rem;
  border: 2px solid transparent;
  border-radius: 1.25rem;
}
.suspect.chosen { border-color: var(--squeezed) }
.suspect.golden { background: #fbbf2418 }
.suspect.golden.chosen { border-color: var(--gold) }

/* The limit leaves a short window room to enlarge it by a fifth. */
.pick { display: block; width: 100%; max-width: 80dvh; margin-inline: auto; padding: 0; border-radius: 50%; background: none; opacity: 1; transition: scale 0.2s }
.pick:enabled:hover { scale: 1.04 }

.suspect p { margin: 0 }
.tag { display: flex; gap: 0.25rem; align-items: center; justify-content: center }
.tag button { width: 2.75rem; height: 2.75rem }
.name { font-weight: 700 }
.angle { font: 700 1.4rem / 1.3 var(--font-heading); font-variant-numeric: lining-nums }
.golden .angle { color: var(--gold) }
.crowding { color: var(--muted-foreground); font-size: 0.875rem }

.enlarged { width: fit-content; max-width: 100%; max-height: 100dvh; padding: 0; border: 0; background: var(--background) }
.close-up { --tallest: 100dvh; display: flex; flex-wrap: wrap; justify-content: center }
.close-up .panel { flex: 0 0 13rem; gap: 0.5rem; padding: 1rem }

/* It's never taller than the window. Within that, it's the widest of these:
     100vw - 14rem    leaves room beside it for its words, which are 13rem wide
     100dvh - 13rem   leaves room for them below
     60vw - 1rem      is a fifth wider than a head in a lineup of two columns
     16rem            is as wide as a counting flower on a small phone
   With either of the last two, the flower comes first and its words scroll. */
.portrait { width: min(var(--tallest), max(100vw - 14rem, 100dvh - 13rem, 60vw - 1rem, 16rem)); max-width: 100% }

@media (min-height: 34rem) {
  .close-up { --tallest: calc(100dvh - 2rem) }
}

@media (max-width: 50rem) {
  .suspect { width: 50% }
}
