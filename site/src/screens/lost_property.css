/* Three short columns fit a phone if their text may wrap. */
.lost-property :global(table) { min-width: 0; }
.lost-property :global(td) { white-space: normal; }
