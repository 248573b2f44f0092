:global(.panel) .best { color: var(--ink); font-weight: 700; }

ol { display: flex; flex: 1; flex-direction: column; min-height: 0; margin: 0; padding: 0; overflow-y: auto; list-style: none; }
li { position: relative; display: grid; flex: 1 0 auto; grid-template-columns: 1fr auto; align-content: start; align-items: center; gap: 0.1rem 0.5rem; margin: 0; padding: 0 0 0.55rem 1.6rem; line-height: 1.25; }
li:last-child { flex-grow: 0; }
li small { grid-column: 1 / -1; color: var(--soft-ink); font-size: 0.8rem; }
li::before { content: ""; position: absolute; z-index: 1; top: 0.15rem; left: 0; width: 0.95rem; height: 0.95rem; border: 3px solid var(--ink); border-radius: 50%; background: var(--paper); }
li.doorway::before { border-radius: 3px; background: var(--sign); }
li:not(:last-child)::after { content: ""; position: absolute; top: 0.6rem; bottom: -0.3rem; left: calc(0.475rem - 1.5px); border-left: 3px solid var(--ink); }
.opening { background: var(--ink); color: var(--sign); }
li .forecast { color: var(--alarm); }
li .forecast.fits { color: #1d7348; }

/* With the routes to come, the whole panel scrolls, and not just this route. */
.route:has(.ahead) { overflow-y: auto; }
.route:has(.ahead) ol { flex: 1 0 auto; overflow: visible; }
h3 { margin: 0 0 0.25rem; font-size: 0.95rem; font-weight: 800; }
details { margin: 0; padding: 0; border: 0; border-top: 1px solid #e5d9c4; }
summary { gap: 0.3rem; padding: 0.35rem 0; }
summary b { flex: 0 0 3.6rem; }
.needs { display: flex; flex: 1; flex-wrap: wrap; gap: 0.2rem; }
dl { display: grid; grid-template-columns: auto 1fr; gap: 0.15rem 0.6rem; margin: 0 0 0.5rem; font-size: 0.8rem; }
dt { color: var(--ink); font-weight: 700; }
dd { margin: 0; color: var(--soft-ink); }
