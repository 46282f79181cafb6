/* This is as tall as the points that it stands in for, so that the button stays under the pointer. */
.regrown { font-size: 1.25rem }

button[aria-pressed="true"] { box-shadow: inset 0 0 0 2px var(--gold) }
