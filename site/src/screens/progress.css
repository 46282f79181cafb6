.progress { display: flex; gap: 0.8rem; align-items: center; font-size: 0.9rem; white-space: nowrap }
.round { color: var(--muted-foreground) }

.pips { display: flex; gap: 0.25rem }
.pips i { width: 0.55rem; height: 0.55rem; border-radius: 50%; background: var(--line) }
.pips .now { box-shadow: inset 0 0 0 2px var(--gold) }
.pips .done { background: var(--gold) }

@media (max-width: 62rem) {
  .progress { order: 1; gap: 0; width: 100%; justify-content: space-between }
}

/* On a phone, the pips give way to a wild game's longer words. */
@media (max-width: 26rem) {
  .wild .pips { gap: 0.125rem }
  .wild .pips i { width: 0.45rem; height: 0.45rem }
}

/* This is just under 360 pixels. A phone of that common width has room for the small pips beside
   "Wild · Round 10 of 10" and "1000 points", and one of 320 doesn't. */
@media (max-width: 22.4rem) {
  .wild .pips { display: none }
}
