.gauges { display: flex; gap: 0.5rem; align-items: center; width: min(100%, 60rem); padding: 0.5rem 0.6rem 0.5rem 1.1rem; border-radius: 0.9rem; background: var(--ink); color: #fff; }
dl { display: flex; flex: 1; flex-wrap: wrap; gap: 0.3rem 1.4rem; margin: 0; }
dt { color: #aab4dc; font-size: 0.68rem; font-weight: 700; letter-spacing: 0.06em; text-transform: uppercase; }
dd { margin: 0; font-size: 1.35rem; font-weight: 800; font-variant-numeric: tabular-nums; line-height: 1.15; white-space: nowrap; }
dd small { color: #aab4dc; font-size: 0.8rem; }
.clock dd { color: var(--sign); }

/* These have room for their longest figures, or a peel could rewrap the gauges and jog the picture. */
.width { min-width: 5rem; }
.lost { min-width: 9.6rem; }

.barred { display: grid; flex: 1; grid-template-columns: 4.2rem 1fr; align-items: center; min-width: 7rem; }
.barred dt { grid-column: 1 / -1; }
.bar { height: 0.7rem; overflow: hidden; border-radius: 1rem; background: #3a477d; }
.bar i { display: block; height: 100%; border-radius: inherit; background: #6fd3f5; }
.heat i { background: #ffa53d; }
.alarming dd { color: #ff8377; }
.alarming i { background: #ff5a4a; }

/* Where one row won't hold them, they take two, in three columns. */
@media (max-width: 47.9rem) {
  dl { display: grid; grid-template-columns: minmax(max-content, 1fr) 1fr 1fr; column-gap: 0.7rem; }
  dd { font-size: 1.05rem; }
  .barred { grid-template-columns: 3.4rem 1fr; min-width: 0; }
  .lost { grid-column: span 2; min-width: 0; }
}

/* On a phone, each row ends in a button, and a bar goes under its figure. */
@media (max-width: 30rem) {
  .gauges { display: grid; grid-template-columns: minmax(0, 1fr) auto; row-gap: 0; padding-inline: 0.8rem 0.3rem; }
  dl { grid-row: span 2; }
  .barred { display: block; }
  .bar { height: 0.35rem; }
}

@media (max-height: 30rem) {
  .gauges { padding-block: 0.2rem; }
  dd { font-size: 1rem; }
}
