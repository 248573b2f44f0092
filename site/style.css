@import "stet/look";

@palette { color: #2c3763 }

:root {
  --ink: #1c2444;
  --soft-ink: #596080;
  --paper: #fffaf0;
  --sign: #ffd23f;
  --alarm: #b8322a;
}

html, body, main { background: var(--ink); }
main { color: var(--ink); }
h1, h2, p { margin: 0; }

.panel { --background: var(--paper); --row-background: var(--paper); display: flex; flex-direction: column; gap: 0.75rem; min-height: 0; padding: 1rem; overflow: hidden; border-radius: 1rem; background: var(--paper); }
.panel h2 { font-size: 1.15rem; font-weight: 800; }
.panel hgroup p { margin: 0; color: var(--soft-ink); font-size: 0.85rem; }

.go { height: auto; padding: 0.8rem 1.4rem; border: 3px solid var(--ink); border-radius: 0.8rem; background: var(--sign); box-shadow: 0 4px 0 var(--ink); color: var(--ink); font-size: 1.25rem; font-weight: 900; }
.go:hover { background: #ffdf70; }
.go:active { translate: 0 3px; box-shadow: 0 1px 0 var(--ink); }

.garment-icon { flex: none; width: 2.3rem; height: 2.3rem; }

.fabric { padding: 0.05rem 0.45rem; border-radius: 1rem; color: var(--ink); font-size: 0.72rem; font-weight: 700; white-space: nowrap; }
.fabric-slick { background: #b4ebf7; }
.fabric-wool { background: #ffcdb0; }
.fabric-padded { background: #d3ccff; }
.fabric-floaty { background: #ffcbe2; }
.fabric-cotton { background: #d3ecb8; }

/* Here "Run for the gate" is at the foot of the window, so toasts go above it and any warning. A
   browser that can't anchor them leaves room for both. */
@media (max-width: 62rem) {
  .toasts { --toasts-inset: auto 1rem 9rem auto; }

  @supports (anchor-name: --way-out) {
    .toasts { --toasts-inset: auto 1rem calc(anchor(--way-out top, 0.5rem) + 0.5rem) auto; }
  }
}

@media (prefers-reduced-motion: reduce) {
  * { animation: none !important; }
}
