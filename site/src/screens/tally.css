.left { color: var(--left) }
.right { color: var(--right) }

.direction { display: inline-flex; gap: 0.4rem; align-items: center; font-size: 1rem; font-weight: 600 }

.tally { display: grid; grid-template-columns: 1fr 1fr; gap: 0.75rem; margin: 0 }
.tally > div { display: block; padding: 0.8rem 0.9rem; border-radius: var(--radius); background: var(--wash) }

dd { margin: 0 }
.count { font: 700 2.75rem / 1.15 var(--font-heading); font-variant-numeric: lining-nums tabular-nums }
.note { color: var(--muted-foreground); font-size: 0.875rem }
