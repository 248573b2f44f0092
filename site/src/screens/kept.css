ul { display: grid; grid-template-columns: repeat(auto-fill, minmax(9.4rem, 1fr)); gap: 0.25rem 0.5rem; margin: 0; padding: 0; list-style: none; }
li { display: flex; gap: 0.35rem; align-items: center; margin: 0; font-size: 0.8rem; line-height: 1.15; }
li :global(.garment-icon) { width: 1.7rem; height: 1.7rem; }
