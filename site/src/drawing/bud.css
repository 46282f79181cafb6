.lining { fill: #12261a; opacity: 0 }
.bract { fill: url(#bract); stroke: #0d1f14; stroke-width: 6; transform: scaleY(0) }

.shut .contents { visibility: hidden }
.shut .lining { opacity: 1 }
.shut .bract { transform: none }

.sketch { fill: none; stroke-width: 10 }
.sketch.left { stroke: var(--left) }
.sketch.right { stroke: var(--right) }

@media (prefers-reduced-motion: no-preference) {
  .contents { transition: visibility 0.4s }
  .lining { transition: opacity 0.4s }
  .bract { transition: transform 0.4s ease-in-out }
}
