.running { position: fixed; inset: 0; overflow: hidden; outline: none; background: #bfe4f5; user-select: none; -webkit-user-select: none; }
footer { display: flex; flex-wrap: wrap; gap: 0.5rem; justify-content: flex-end; margin-top: 1rem; }

.overlay { position: absolute; inset: 0; display: flex; flex-direction: column; gap: 0.5rem; align-items: center; padding: 0.6rem 0.6rem 1rem; }
.clearing { position: relative; flex: 1; align-self: stretch; margin-block: -0.25rem; }
.icon { color: #fff; touch-action: none; }
.icon:hover { background: #3a477d; }
.tip { padding: 0.4rem 1rem; border: 2px solid var(--ink); border-radius: 1.2rem; background: var(--paper); font-size: 1.05rem; font-weight: 700; text-align: center; }
.tip.urgent { background: var(--sign); }

.ending { position: absolute; inset: 0; display: grid; place-content: center; background: #1c2444b0; color: var(--sign); font-size: clamp(2.5rem, 9vw, 6rem); font-weight: 900; animation: appear 0.3s; }

@keyframes appear {
  from { opacity: 0; }
}

/* There's room for a tip of two lines, so that the picture doesn't jump when one comes or goes. */
@media (max-width: 36rem) and (min-height: 30rem), (max-width: 28rem) {
  .tip-slot { min-height: 4.1rem; }
}

@media (max-height: 30rem) {
  .overlay { gap: 0.25rem; padding: 0.3rem 0.6rem; }
  .tip { padding-block: 0.1rem; font-size: 0.85rem; }
}

/* A tiny window has no room for both a warning and the card of her layers. */
@media (max-height: 24rem) and (orientation: portrait) {
  .overlay:has(:global(.messages)) :global(.stack-card) { display: none; }
}
