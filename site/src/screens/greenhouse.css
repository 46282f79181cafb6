.panel { gap: 0.65rem }
.heading { justify-content: space-between }

/* A flower from the field may come mirrored, and the look draws a pressed button like a hovered one. */
.buttons > [aria-pressed="true"] { color: var(--gold) }

/* This keeps its height, so that the sliders don't move while they're being dragged. */
.reading { display: grid; min-height: 6.6rem }
.reading p { align-content: center; padding: 0.5rem 0.9rem; border: 1px dashed var(--line); border-radius: var(--radius) }
.reading strong { color: var(--foreground) }

/* On a phone, the flower stays in sight while its controls scroll. */
@media (max-width: 50rem) and (min-height: 34rem) {
  .specimen { position: sticky; top: 0; z-index: 2; margin-inline: -1rem; background: #14261fe6; backdrop-filter: blur(12px) }

  /* This brings the focus out from behind it, along with a slider's caption. */
  :global(html):has(.specimen) { scroll-padding-top: calc(var(--phone-flower-height) + 2.5rem) }
}
