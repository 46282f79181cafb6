.ring { fill: none; stroke: #fffbe9; stroke-width: 11 }
.ring-shadow { fill: none; stroke: #1d120899; stroke-width: 26 }

.shade { fill: #1d1208; opacity: 0.3 }

.squeezed { fill: var(--squeezed); stroke: var(--squeezed) }

.left { --arm: var(--left); --deep: #2a8fd8 }
.right { --arm: var(--right); --deep: #e04b86 }

.arm { color: var(--deep) }
.arm.pale { color: color-mix(in srgb, var(--arm), white 50%) }
.arm.last { color: var(--arm) }
.arm-seeds { fill: currentColor; stroke: currentColor }
.arm-line { fill: none; stroke: var(--arm); stroke-dasharray: 1 2 }
.filled .arm-line { stroke: #1a102088 }

.arm-number circle { fill: #17110c }
.arm-number text { fill: white; font-weight: 700; text-anchor: middle }

@media (prefers-reduced-motion: no-preference) {
  .arm-seeds, .arm-number, .shade, .squeezed { animation: fade-in 0.3s }
  .arm-line { animation: trace 0.45s ease-out }
}

@keyframes fade-in { from { opacity: 0 } }
@keyframes trace { from { stroke-dashoffset: 1 } }
