.outdoors { position: fixed; z-index: -1; inset: 0; width: 100%; height: 100%; }

/* Its width keeps it from being drawn at a larger scale than the outdoors. */
.scene { position: absolute; z-index: -1; left: 50%; width: min(100vw, 100dvh * 1200 / 1040); max-width: none; height: 100%; overflow: visible; translate: -50%; text-rendering: geometricPrecision; }

.falling { animation: fall 1.1s ease-in; }
.price { fill: #b8322a; stroke: #fff; stroke-width: 10px; paint-order: stroke; font-size: 56px; font-weight: 900; opacity: 0; animation: rise 1.3s ease-out; }

@keyframes fall {
  0% { transform: translate(0, -130px) scale(1.5, 3.4); animation-timing-function: ease-out; }
  35% { transform: translate(-130px, -340px) rotate(-50deg) scale(1.1, 2.6); }
}

@keyframes rise {
  0% { opacity: 1; translate: 0 -300px; }
  70% { opacity: 1; }
  100% { translate: 0 -440px; }
}
