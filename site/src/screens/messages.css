.messages { display: grid; grid-column: 1 / -1; gap: 0.2rem; padding: 0.3rem 0.4rem 0.3rem 0.8rem; border: 2px solid var(--alarm); border-radius: 0.8rem; background: var(--paper); color: var(--ink); font-size: 0.85rem; font-weight: 700; line-height: 1.2; text-align: left; }
.messages > :global(*) { display: flex; gap: 0.6rem; align-items: center; justify-content: space-between; }
.messages :global(button) { flex: none; margin: 0; }
