.dressing {
  display: grid;
  grid-template: auto minmax(0, 1fr) / minmax(0, 1fr);
  gap: 1rem;
  height: 100dvh;
  min-height: 38rem;
  max-width: 92rem;
  margin: auto;
  padding: 1.25rem;
}

.plan { display: grid; grid-template: minmax(0, 1fr) / minmax(0, 1.15fr) minmax(0, 1fr) minmax(25.5rem, 1.1fr); gap: 1rem; margin: 0; padding: 0; }

header { display: flex; flex-wrap: wrap; gap: 1rem; align-items: center; justify-content: space-between; color: #fff; }
h1 { font-size: clamp(1.7rem, 3.2vw, 2.7rem); font-weight: 900; letter-spacing: -0.03em; line-height: 1.05; }
h1 em { color: var(--sign); font-style: normal; }
header p { color: #c5cdea; }

.flights { display: flex; gap: 0.5rem; margin: 0; padding: 0; overflow: visible; border: 0; box-shadow: none; }
.flights :global([role="tab"]) { flex: 1; justify-content: start; height: auto; margin: 0; padding: 0.45rem 0.85rem; border: 0; border-radius: 0.6rem; background: #2c3763; color: #fff; box-shadow: none; }
.flights :global([role="tab"]:hover) { background: #3a477d; }
.flights :global([role="tab"][aria-selected="true"]) { --star: var(--ink); --no-star: var(--ink); background: var(--sign); color: var(--ink); }
.flight { display: grid; line-height: 1.25; text-align: left; white-space: nowrap; }
.route .best { color: var(--ink); font-weight: 700; }
.flight small { color: inherit; font-size: 0.7rem; opacity: 0.85; }
.flight b { font-size: 1.15rem; }

ol { display: flex; flex: 1; flex-direction: column; min-height: 0; margin: 0; padding: 0; overflow-y: auto; list-style: none; }
li { position: relative; display: grid; flex: 1 0 auto; grid-template-columns: 1fr auto; align-content: start; align-items: center; gap: 0.1rem 0.5rem; margin: 0; padding: 0 0 0.55rem 1.6rem; line-height: 1.25; }
li:last-child { flex-grow: 0; }
li small { grid-column: 1 / -1; color: var(--soft-ink); font-size: 0.8rem; }
li::before { content: ""; position: absolute; z-index: 1; top: 0.15rem; left: 0; width: 0.95rem; height: 0.95rem; border: 3px solid var(--ink); border-radius: 50%; background: var(--paper); }
li.doorway::before { border-radius: 3px; background: var(--sign); }
li:not(:last-child)::after { content: ""; position: absolute; top: 0.6rem; bottom: -0.3rem; left: calc(0.475rem - 1.5px); border-left: 3px solid var(--ink); }
.opening { background: var(--ink); color: var(--sign); }
li .forecast { color: var(--alarm); }

@media (max-width: 62rem) {
  .dressing { grid-template-rows: none; height: auto; max-width: 38rem; padding: 1rem 0.75rem 6rem; }
  .plan { grid-template: none / minmax(0, 1fr); }
  .flights { flex: 1 0 100%; }
  .flight b { font-size: 1rem; }

  /* The list is long, so the way out of it stays in reach. */
  .go { position: fixed; z-index: 2; inset: auto 0 1rem; width: min(100% - 3rem, 30rem); margin: auto; }
}
