.album { display: flex; flex-wrap: wrap; gap: 1rem; justify-content: center; padding: 0.5rem 0.3rem; }

figure { flex: 0 1 calc(20% - 0.8rem); min-width: 0; margin: 0; padding: 0.5rem; border-radius: 0.3rem; background: #fff; box-shadow: 0 0.5rem 1.2rem #0007; rotate: -2deg; }
figure:nth-child(even) { rotate: 2deg; }
figure :global(.photo) { display: block; width: 100%; }
figcaption { display: grid; margin-top: 0.4rem; color: var(--ink); font: italic 1.2rem/1.3 Georgia, serif; text-align: center; }
small { color: var(--soft-ink); font-size: 0.85rem; }

@media (max-width: 62rem) {
  figure { flex-basis: calc(50% - 0.5rem); }
}
