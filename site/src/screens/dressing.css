.dressing {
  display: grid;
  grid-template: auto minmax(0, 1fr) / minmax(0, 1.15fr) minmax(0, 1fr) minmax(25.5rem, 1.1fr);
  gap: 1rem;
  height: 100dvh;
  min-height: 38rem;
  max-width: 92rem;
  margin: auto;
  padding: 1.25rem;
}

header { grid-column: 1 / -1; display: flex; flex-wrap: wrap; gap: 1rem; align-items: center; justify-content: space-between; color: #fff; }
h1 { font-size: clamp(1.7rem, 3.2vw, 2.7rem); font-weight: 900; letter-spacing: -0.03em; line-height: 1.05; }
h1 em { color: var(--sign); font-style: normal; }
header p { color: #c5cdea; }

.flights { display: flex; gap: 0.5rem; }
.flight { display: grid; flex: 1; padding: 0.5rem 0.85rem; border-radius: 0.6rem; background: #2c3763; color: #fff; line-height: 1.3; text-align: left; white-space: nowrap; }
.flight:hover { background: #3a477d; }
.flight[aria-pressed="true"] { --star: var(--ink); --no-star: #cda521; background: var(--sign); color: var(--ink); }
.route .best { color: var(--ink); font-weight: 700; }
.flight small { color: inherit; font-size: 0.7rem; opacity: 0.85; }
.flight b { font-size: 1.15rem; }

ol { display: flex; flex: 1; flex-direction: column; min-height: 0; margin: 0; padding: 0; overflow-y: auto; list-style: none; }
li { position: relative; display: grid; flex: 1 0 auto; grid-template-columns: 1fr auto; align-content: start; align-items: center; gap: 0.1rem 0.5rem; margin: 0; padding: 0 0 0.55rem 1.6rem; line-height: 1.25; }
li:last-child { flex-grow: 0; }
li small { grid-column: 1 / -1; color: var(--soft-ink); font-size: 0.8rem; }
li::before { content: ""; position: absolute; z-index: 1; top: 0.15rem; left: 0; width: 0.95rem; height: 0.95rem; border: 3px solid var(--ink); border-radius: 50%; background: var(--paper); }
li.doorway::before { border-radius: 3px; background: var(--sign); }
li:not(:last-child)::after { content: ""; position: absolute; top: 0.6rem; bottom: -0.3rem; left: calc(0.475rem - 1.5px); border-left: 3px solid var(--ink); }
.opening { background: var(--ink); color: var(--sign); }
li .forecast { color: var(--alarm); }

@media (max-width: 62rem) {
  .dressing { display: flex; flex-direction: column; height: auto; max-width: 38rem; padding: 1rem 0.75rem; }
  .flights { flex: 1 0 100%; }
  .flight { padding-inline: 0.6rem; white-space: normal; }
  .flight b { font-size: 1rem; }
}
