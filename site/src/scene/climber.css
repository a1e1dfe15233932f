.pointer ellipse { fill: rgb(200 40 63 / 0.1); stroke: var(--bad); stroke-width: 3 }
.pin { animation: bob 0.6s ease-in-out infinite alternate }
.pin path { fill: var(--bad); stroke: white; stroke-width: 2.5 }
.pin text { fill: white; font-size: 21px; font-weight: 700; text-anchor: middle }

@keyframes bob {
  to { translate: 0 -7px }
}

@media (prefers-reduced-motion: reduce) {
  .pin { animation: none }
}
