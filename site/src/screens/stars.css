.stars { color: #8089b3; white-space: nowrap; }
.earned { color: var(--star, var(--sign)); }
