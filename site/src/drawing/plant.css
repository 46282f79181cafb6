.plant { display: block; width: 100%; overflow: visible; stroke-linecap: round }
.stem { fill: none; stroke: #5c9440; stroke-width: 5 }
.leaf { fill: #4b8238 }
.bloom circle { fill: #2a1809 }
.bloom > path { stroke: #ad722b; stroke-width: 140 }
