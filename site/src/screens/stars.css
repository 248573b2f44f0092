.stars { color: var(--no-star, #aab4dc); white-space: nowrap; }
.earned { color: var(--star, var(--sign)); }
