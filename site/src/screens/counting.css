.tint-left { --tint: var(--left) }
.tint-right { --tint: var(--right) }

/* The look paints a slider in the color of its focus ring. */
.tint-left, .tint-right { --ring: var(--tint) }

.guess { color: var(--tint); font: 700 1.9rem / 1 var(--font-heading); font-variant-numeric: lining-nums }

progress { width: 100% }
progress::-webkit-progress-value { transition: inline-size 0.1s linear }

/* The panel is centered beside the flower, so its heading only stays put from one phase to the next
   if its height does. 33rem is room for the tallest result. 50.01rem leaves out a window of exactly
   50rem, whose scene has one column. */
@media (min-width: 50.01rem) {
  .panel.steady { align-content: start; min-height: 33rem }
}

/* A result can make the page long enough for a scroll bar, which would push the head aside. */
@media (max-width: 50rem) {
  :global(html):has(.steady) { scrollbar-gutter: stable }
}
