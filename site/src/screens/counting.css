.tint-left { --tint: var(--left) }
.tint-right { --tint: var(--right) }

/* The look paints a slider in the color of its focus ring. */
.tint-left, .tint-right { --ring: var(--tint) }

.guess { color: var(--tint); font: 700 1.9rem / 1 var(--font-heading); font-variant-numeric: lining-nums }

progress { width: 100% }
progress::-webkit-progress-value { transition: inline-size 0.1s linear }

/* The heading stays put from one phase to the next. */
@media (min-width: 50.01rem) {
  .panel.steady { align-content: start; min-height: 33rem }
}

/* A result can make the page long enough for a scroll bar, which would push the head aside. */
@media (max-width: 50rem) {
  :global(html):has(.steady) { scrollbar-gutter: stable }
}
