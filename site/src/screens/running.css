.running { position: fixed; inset: 0; overflow: hidden; outline: none; background: #bfe4f5; user-select: none; -webkit-user-select: none; }
.running :global(.scene) { position: absolute; width: 100%; height: 100%; }
footer { display: flex; flex-wrap: wrap; gap: 0.5rem; justify-content: flex-end; margin-top: 1rem; }
