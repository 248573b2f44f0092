:global(.panel) .best { color: var(--ink); font-weight: 700; }

ol { display: flex; flex: 1; flex-direction: column; min-height: 0; margin: 0; padding: 0; overflow-y: auto; list-style: none; }
li { position: relative; display: grid; flex: 1 0 auto; grid-template-columns: 1fr auto; align-content: start; align-items: center; gap: 0.1rem 0.5rem; margin: 0; padding: 0 0 0.55rem 1.6rem; line-height: 1.25; }
li:last-child { flex-grow: 0; }
li small { grid-column: 1 / -1; color: var(--soft-ink); font-size: 0.8rem; }
li::before { content: ""; position: absolute; z-index: 1; top: 0.15rem; left: 0; width: 0.95rem; height: 0.95rem; border: 3px solid var(--ink); border-radius: 50%; background: var(--paper); }
li.doorway::before { border-radius: 3px; background: var(--sign); }
li:not(:last-child)::after { content: ""; position: absolute; top: 0.6rem; bottom: -0.3rem; left: calc(0.475rem - 1.5px); border-left: 3px solid var(--ink); }
.opening { background: var(--ink); color: var(--sign); }
li .forecast { color: var(--alarm); }
li .forecast.fits { color: #1d7348; }
