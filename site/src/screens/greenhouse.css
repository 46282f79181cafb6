.panel { gap: 0.65rem }

/* This keeps its height, so that the sliders don't move while they're being dragged. */
.reading { display: grid; min-height: 6.6rem }
.reading p { align-content: center; padding: 0.5rem 0.9rem; border: 1px dashed var(--line); border-radius: var(--radius) }
.reading strong { color: var(--foreground) }
