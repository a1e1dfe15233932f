.tower {
  position: absolute;
  inset: 0;
  width: 100%;
  height: 100%;
  overflow: visible;
  cursor: grab;
  touch-action: pan-y;
  user-select: none;
}

.tower:active { cursor: grabbing }

.turners { position: absolute; top: -1.9rem; right: 0; display: flex; gap: 0.3rem }
.turners button { background: rgb(255 255 255 / 0.62) }

.pointer ellipse { fill: rgb(200 40 63 / 0.1); stroke: var(--bad); stroke-width: 3 }
.pin { animation: bob 0.6s ease-in-out infinite alternate }
.pin path { fill: var(--bad); stroke: white; stroke-width: 2.5 }
.pin text { fill: white; font-size: 21px; font-weight: 700; text-anchor: middle }

@keyframes bob {
  to { translate: 0 -7px }
}

@media (prefers-reduced-motion: reduce) {
  .pin { animation: none }
}

@media (max-width: 66rem) {
  .turners { display: none }
}
