.garden { display: grid; gap: 1.25rem; justify-items: center; padding-top: max(1rem, 50dvh - 23rem); text-align: center }
.garden .panel { gap: 0.5rem }
.garden :global(.switches) { justify-content: center }
h2 { outline: none }

.bed { display: grid; grid-template-columns: repeat(10, minmax(0, 1fr)); width: min(100%, 68rem); margin: 0; padding: 0; list-style: none }
.bed li { display: grid; margin: 0 }
.bed strong { padding-top: 0.4rem; border-top: 6px solid #5a3a1a; font-size: 1.2rem }
.bed small { color: var(--muted-foreground) }

@media (prefers-reduced-motion: no-preference) {
  .growth { transform-origin: bottom; animation: grow 0.7s calc(var(--order) * 90ms) ease-out backwards }
}

@keyframes grow { from { scale: 0 } }

@media (max-width: 40rem) {
  .bed { grid-template-columns: repeat(5, minmax(0, 1fr)); max-width: 20rem; row-gap: 0.5rem }
}
