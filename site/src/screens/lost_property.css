/* Three short columns fit a phone if their text may wrap. */
.lost-property :global(table) { min-width: 0; }
.lost-property :global(td) { white-space: normal; }

.maps { display: grid; grid-template-columns: repeat(auto-fit, minmax(min(100%, 17rem), 1fr)); gap: 0.5rem 1rem; align-items: end; }
.maps svg { display: block; width: 100%; }
h3 { margin: 0.2rem 0 0; font-size: 0.85rem; text-align: center; }

/* A tour's spots name their airport too. */
.lost-property:has(h3) :global(th:nth-child(2)) { width: 50%; }
