.dial { display: grid; grid-template-columns: auto 1fr auto; gap: 0.15rem 0.6rem; align-items: center }
.caption { grid-column: 1 / -1; display: flex; align-items: center; justify-content: space-between }
input { width: 100%; min-width: 0 }
