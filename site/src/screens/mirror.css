.mirror { background: linear-gradient(#a9def5, #e6f5fb 62%, var(--paper)); text-align: center; }
svg { flex: 1; width: 100%; min-height: 0; }
text { fill: var(--ink); font-size: 17px; font-weight: 800; }
p { font-size: 0.92rem; line-height: 1.4; }
.sway { animation: sway 3s ease-in-out infinite alternate; transform-origin: 0 130px; }

@keyframes sway {
  from { rotate: -2deg; }
  to { rotate: 2deg; }
}

@media (max-width: 62rem) {
  svg { flex: none; height: 17rem; }
}
