.panel.desk { flex-flow: row wrap; grid-column: 1 / -1; gap: 0.5rem 1rem; align-items: center; padding-block: 0.6rem; }

ol { display: flex; flex-wrap: wrap; gap: 0.2rem; margin: 0; padding: 0; list-style: none; }
li { display: flex; gap: 0.15rem; align-items: center; margin: 0; padding: 0.15rem 0.5rem; border-radius: 1rem; color: var(--soft-ink); font-weight: 700; }
li[aria-current] { background: var(--ink); color: var(--sign); }

.losses { margin-right: auto; }
.losses-dialog { width: min(100% - 1.5rem, 42rem); padding: 0; background: var(--paper); }
.close { position: absolute; top: 0.6rem; right: 0.6rem; }

form { display: flex; flex-direction: row; gap: 0.4rem; align-items: center; margin: 0; }
form button { align-self: center; }
label { font-weight: 700; white-space: nowrap; }
input { width: 5rem; }
.row { --gap: 0.4rem; }
p { flex-basis: 100%; color: var(--alarm); font-weight: 700; text-align: right; }

@media (max-width: 62rem) {
  ol { flex-basis: 100%; justify-content: space-between; gap: 0; font-size: 0.75rem; }
  li { padding-inline: 0; }
  li[aria-current] { padding-inline: 0.4rem; }
  p { text-align: left; }
}
