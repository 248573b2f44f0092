.pad { display: flex; gap: 0.6rem; align-items: stretch; justify-content: space-between; width: min(100%, 60rem); }
.keys { display: flex; gap: 0.6rem; }

.key { display: flex; flex-wrap: wrap; place-content: center; align-items: center; gap: 0.2rem 0.25rem; width: clamp(3.4rem, 20vw - 3.5rem, 5.2rem); min-height: 4.6rem; padding: 0; border: 2px solid #6976ad; border-radius: 0.9rem; background: var(--ink); color: #fff; font-size: 0.9rem; font-weight: 700; touch-action: none; -webkit-touch-callout: none; }
.key :global(svg) { width: 100%; height: 1.6rem; }
.key.held, .key:active { background: #4a5795; }
.key.urged { border-color: var(--ink); background: var(--sign); color: var(--ink); animation: throb 0.4s ease-in-out infinite alternate; }
kbd { border: 0; background: #fff; color: var(--ink); font-family: inherit; line-height: 1.2; }

.stack-card { container-type: inline-size; display: flex; flex: 0 1 28rem; gap: 0.6rem; align-items: center; min-width: 0; padding: 0.4rem 0.8rem; border-radius: 0.9rem; background: var(--paper); }
.outermost { display: flex; flex: 1; gap: 0.5rem; align-items: center; line-height: 1.2; }
.outermost :global(.garment-icon) { width: 3rem; height: 3rem; }
.outermost div { display: grid; gap: 0.2rem; }
.outermost span { display: flex; gap: 0.4rem; align-items: center; }
ol { display: flex; gap: 0.25rem; margin: 0; padding: 0 0 0 0.6rem; border-left: 2px dotted #b9b6c4; list-style: none; }
li { display: grid; justify-items: center; margin: 0; }
li .fabric { padding-inline: 0.3rem; font-size: 0.62rem; }

/* A narrow card leaves out the picture of what she's seen to be wearing, and then the deeper layers. */
@container (max-width: 23.5rem) {
  .outermost :global(.garment-icon) { display: none; }
}

@container (max-width: 19.5rem) {
  li:nth-child(3) { display: none; }
}

@container (max-width: 16.5rem) {
  li:nth-child(2) { display: none; }
}

@keyframes throb {
  to { scale: 1.07; }
}

@media (pointer: coarse) {
  kbd { display: none; }
}

/* Five buttons have to share a small screen, so each one's key goes beside its picture. */
@media (max-width: 46rem), (max-height: 30rem) {
  .pad, .keys { column-gap: 0.35rem; }
  .key { column-gap: 0.1rem; font-size: 0.82rem; }
  .key :global(svg) { width: 1.5rem; }
  .key span { order: 1; width: 100%; text-align: center; white-space: nowrap; }
}

@media (max-width: 46rem) and (orientation: portrait) {
  .pad { flex-wrap: wrap; }
  .stack-card { flex: 1 0 100%; order: -1; min-height: 4.2rem; }
  .key { width: min(4.8rem, 20vw - 0.6rem); }
}

@media (max-height: 30rem) {
  .key { max-width: 4.4rem; min-height: 3.6rem; }
  .stack-card { padding-block: 0.1rem; font-size: 0.85rem; }
}
