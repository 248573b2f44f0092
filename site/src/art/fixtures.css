.belt { animation: slide 0.2s linear infinite; --distance: -50; }
.belt.backward { animation-duration: 0.3s; animation-direction: reverse; }
.gust { animation: slide 0.6s linear infinite; --distance: -150; }
.gust.downward { animation-direction: reverse; }

@keyframes slide {
  to { stroke-dashoffset: var(--distance); }
}
