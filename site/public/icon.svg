<svg xmlns="http://www.w3.org/2000/svg" viewBox="-16 -16 32 32">
  <circle r="12" fill="none" stroke="#fbbf24" stroke-width="7" stroke-linecap="round" pathLength="12" stroke-dasharray="0 1"/>
  <circle r="10" fill="#5a3410"/>
</svg>
