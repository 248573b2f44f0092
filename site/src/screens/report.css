.report { display: grid; grid-template-columns: minmax(0, 29rem) minmax(0, 1fr); gap: 2.5rem; align-items: start; max-width: 78rem; margin: auto; padding: 2rem; }
.findings { display: grid; grid-template-columns: minmax(0, 1fr); gap: 1rem; }

/* The five photos need the whole width, so the rest goes under them. */
.report.home { grid-template-columns: minmax(0, 1fr); gap: 1.5rem; }
.home .findings { grid-template-columns: repeat(auto-fit, minmax(min(100%, 28rem), 1fr)); align-items: start; }
.home header { grid-column: 1 / -1; }

header { display: grid; gap: 0.7rem; padding-bottom: 0.4rem; color: #fff; }
h1 { outline: none; font-size: clamp(1.7rem, 3.2vw, 2.6rem); font-weight: 900; letter-spacing: -0.03em; line-height: 1.1; }
.reckoning { color: #d9dff5; font-size: 1.1rem; }
.hint { color: #aab4dc; }
.go { padding-block: 0.55rem; font-size: 1.05rem; }
.other { height: auto; padding: 0.6rem 1.1rem; border-radius: 0.8rem; background: #3a477d; color: #fff; font-size: 1rem; font-weight: 700; }
.other:hover { background: #4a5795; }

figure { position: sticky; top: 2rem; margin: 0; padding: 1rem; border-radius: 0.3rem; background: #fff; box-shadow: 0 1rem 2.5rem #0007; rotate: -2deg; animation: land 0.6s ease-out; }
figure :global(.photo) { display: block; width: 100%; animation: develop 1.6s ease-out; }
.stamp { position: absolute; z-index: 1; top: -0.4rem; right: -0.5rem; padding: 0.3rem 0.9rem; border-radius: 0.3rem; background: var(--alarm); color: #fff; font-weight: 900; rotate: 6deg; }

/* The album's photos are too small to share with the stamp, so it has a row above them. */
.photos .stamp { position: relative; inset: 0; width: fit-content; margin: 0 0 -0.6rem auto; }

.stickers { display: flex; flex-wrap: wrap; justify-content: center; gap: 0.15rem; margin-top: 0.7rem; }
figcaption { display: grid; margin: 0.7rem 0 0.3rem; color: var(--ink); font: italic 700 1.55rem/1.3 Georgia, serif; text-align: center; }
figcaption small { color: var(--soft-ink); font-size: 1rem; font-weight: 400; }

@keyframes land {
  from { rotate: 8deg; scale: 1.25; opacity: 0; }
}

@keyframes develop {
  from { filter: sepia(1) contrast(0.1) brightness(1.8); }
}

@media (max-width: 56rem) {
  .report { grid-template-columns: minmax(0, 1fr); gap: 1.5rem; max-width: 34rem; padding: 1.25rem 0.9rem; overflow-x: clip; }
  figure { position: static; }
  .stickers :global(.garment-icon) { width: 1.8rem; height: 1.8rem; }
}
