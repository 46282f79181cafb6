.switches { display: flex; flex-wrap: wrap; gap: 0.5rem 2rem }
.switches p { flex-basis: 100%; margin: 0; color: var(--muted-foreground); font-size: 0.875rem }
