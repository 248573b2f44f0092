.dressing {
  display: grid;
  grid-template: auto minmax(0, 1fr) / minmax(0, 1fr);
  gap: 1rem;
  height: 100dvh;
  min-height: 38rem;
  max-width: 92rem;
  margin: auto;
  padding: 1.25rem;
}

.plan { display: grid; grid-template: minmax(0, 1fr) / minmax(0, 1.15fr) minmax(0, 1fr) minmax(25.5rem, 1.1fr); gap: 1rem; margin: 0; padding: 0; }
.plan:has(:global(.desk)) { grid-template-rows: auto minmax(0, 1fr); }

.way-out { display: grid; gap: 0.5rem; }

/* A finished tour is read from top to bottom, so the page scrolls. */
.dressing:has(.at-home) { height: auto; }
.at-home { --star: var(--ink); --no-star: var(--ink); display: grid; grid-column: 1 / -1; grid-template-columns: minmax(0, 1fr); gap: 1rem; }

header { display: flex; flex-wrap: wrap; gap: 1rem; align-items: center; justify-content: space-between; color: #fff; }
header hgroup { flex: 1 1 20rem; }
h1 { font-size: clamp(1.7rem, 3.2vw, 2.7rem); font-weight: 900; letter-spacing: -0.03em; line-height: 1.05; }
h1 em { color: var(--sign); font-style: normal; }
header p { color: #c5cdea; }

.flights { display: flex; gap: 0.5rem; margin: 0; padding: 0; overflow: visible; border: 0; box-shadow: none; }
.flights :global([role="tab"]) { flex: 1; justify-content: start; height: auto; margin: 0; padding: 0.45rem 0.85rem; border: 0; border-radius: 0.6rem; background: #2c3763; color: #fff; box-shadow: none; }
.flights :global([role="tab"]:hover) { background: #3a477d; }
.flights :global([role="tab"][aria-selected="true"]) { --star: var(--ink); --no-star: var(--ink); background: var(--sign); color: var(--ink); }
.flight { display: grid; line-height: 1.25; text-align: left; white-space: nowrap; }
.flight small { color: inherit; font-size: 0.7rem; opacity: 0.85; }
.flight b { font-size: 1.15rem; }

@media (max-width: 62rem) {
  .dressing { grid-template-rows: none; height: auto; max-width: 38rem; padding: 1rem 0.75rem 6rem; }
  .plan { grid-template: none / minmax(0, 1fr); }
  .flights { flex: 1 0 100%; }
  .flight b { font-size: 1rem; }

  /* The list is long, so the way out of it stays in reach. */
  .way-out { anchor-name: --way-out; position: fixed; z-index: 2; inset: auto 0 1rem; width: min(100% - 3rem, 30rem); margin: auto; }

  /* The page ends far enough down for its last row to be scrolled clear of a warning. */
  .dressing:has(.way-out :global(.messages)) { padding-bottom: 9.5rem; }
}

@media (max-width: 36rem) {
  .flights { display: grid; grid-template-columns: 1fr 1fr; }
}
