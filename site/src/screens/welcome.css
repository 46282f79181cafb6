/* Each button has what it leads to beside it. */
.choices { display: grid; grid-template-columns: minmax(7rem, 2fr) 3fr; gap: 0.6rem 1rem; align-items: center }
.choices button { min-height: 2.9rem; font-size: 1rem }
#standing { color: var(--foreground); font-weight: 600 }
#warning { font-size: 0.875rem }

/* This keeps its height when its words go, so that the Wild switch stays under the pointer. */
.invitation { min-height: 1lh }
