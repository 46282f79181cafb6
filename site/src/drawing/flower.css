.paints { position: absolute; width: 0; height: 0 }

.flower { display: block; width: 100%; height: auto; stroke-linejoin: round; stroke-linecap: round; user-select: none }

.back-petals { fill: url(#back-petal) }
.front-petals { fill: url(#front-petal); stroke: #a85d0866; stroke-width: 4 }
.veins { fill: none; stroke: #c46c0a55; stroke-width: 7 }

.disk { fill: #1d1208; stroke: #5a3410; stroke-width: 14 }
.glints { fill: none; stroke: #fff1c4; opacity: 0.25 }
