.stars { color: var(--no-star, #5d679a); white-space: nowrap; }
.earned { color: var(--star, var(--sign)); }
