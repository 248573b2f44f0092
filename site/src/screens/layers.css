.layers { padding-inline: 0; padding-bottom: 0; }
header { display: flex; gap: 0.4rem; align-items: center; padding-inline: 1rem; }
hgroup { flex: 1; }
.scroller { flex: 1; min-height: 0; overflow-y: auto; padding: 0.25rem 0.75rem 0.75rem; }
.scroller :global(ul) { gap: 0.25rem; }
.scroller :global(li) { padding: 0.2rem 0.3rem; gap: 0.1rem; }

details { margin: 0 0.25rem 0.5rem; padding: 0; border: 0; font-size: 0.85rem; }
summary { padding: 0.15rem 0; }
dl { display: grid; grid-template-columns: auto 1fr; gap: 0.3rem 0.6rem; align-items: baseline; margin: 0.4rem 0 0; }
dt, dd { margin: 0; }

.layer { display: flex; flex: 1; min-width: 0; gap: 0.55rem; align-items: center; line-height: 1.25; }
.about { display: grid; flex: 1; min-width: 0; gap: 0.1rem; }
.about span { display: flex; flex-wrap: wrap; gap: 0 0.4rem; align-items: center; }
.mark { justify-self: start; padding: 0.05rem 0.45rem; border-radius: 0.3rem; background: var(--ink); color: var(--sign); font-size: 0.72rem; font-weight: 700; }
.figures { display: grid; text-align: right; font-variant-numeric: tabular-nums; }
b { font-size: 0.9rem; }
small { color: var(--soft-ink); font-size: 0.72rem; white-space: nowrap; }

@media (max-width: 26rem) {
  header { flex-wrap: wrap; }
  hgroup { flex-basis: 100%; }
}
