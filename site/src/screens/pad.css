.pad { display: flex; gap: 0.6rem; align-items: stretch; justify-content: space-between; width: min(100%, 60rem); }
.pair { display: flex; gap: 0.6rem; }

.key { display: grid; place-content: center; justify-items: center; gap: 0.2rem; width: 5.2rem; min-height: 4.6rem; padding: 0; border: 2px solid #6976ad; border-radius: 0.9rem; background: var(--ink); color: #fff; font-size: 0.9rem; font-weight: 700; touch-action: none; -webkit-touch-callout: none; }
.key :global(svg) { width: 1.6rem; height: 1.6rem; }
.key.held, .key:active { background: #4a5795; }
.key.urged { border-color: var(--ink); background: var(--sign); color: var(--ink); animation: throb 0.4s ease-in-out infinite alternate; }
kbd { margin-left: 0.3rem; border: 0; background: #fff; color: var(--ink); font-family: inherit; }

.stack-card { container-type: inline-size; display: flex; flex: 0 1 28rem; gap: 0.6rem; align-items: center; min-width: 0; padding: 0.4rem 0.8rem; border-radius: 0.9rem; background: var(--paper); }
.outermost { display: flex; flex: 1; gap: 0.5rem; align-items: center; line-height: 1.2; }
.outermost :global(.garment-icon) { width: 3rem; height: 3rem; }
.outermost div { display: grid; gap: 0.2rem; }
.outermost span { display: flex; gap: 0.4rem; align-items: center; }
ol { display: flex; gap: 0.25rem; margin: 0; padding: 0 0 0 0.6rem; border-left: 2px dotted #b9b6c4; list-style: none; }
li { display: grid; justify-items: center; margin: 0; }
li .fabric { padding-inline: 0.3rem; font-size: 0.62rem; }

/* A narrow card leaves out the picture of what she's seen to be wearing, and then the deeper layers. */
@container (max-width: 23.5rem) {
  .outermost :global(.garment-icon) { display: none; }
}

@container (max-width: 19.5rem) {
  li:nth-child(3) { display: none; }
}

@container (max-width: 16.5rem) {
  li:nth-child(2) { display: none; }
}

@keyframes throb {
  to { scale: 1.07; }
}

@media (pointer: coarse) {
  kbd { display: none; }
}

@media (max-width: 46rem) and (orientation: portrait) {
  .pad { flex-wrap: wrap; }
  .stack-card { flex: 1 0 100%; order: -1; min-height: 4.2rem; }
  .key { width: min(4.8rem, 25vw - 0.8rem); }
}

@media (max-height: 30rem) {
  .key { width: 4.4rem; min-height: 3.6rem; }
  .stack-card { padding-block: 0.1rem; font-size: 0.85rem; }
}
