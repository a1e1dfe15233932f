text { text-anchor: middle; font-weight: 700 }

.rock { fill: #b99a94; stroke: #b99a94; stroke-width: 8; stroke-linejoin: round }
.rock-shade { fill: #a0838c; stroke: #a0838c; stroke-width: 8; stroke-linejoin: round }
.turf { fill: #6fae62 }
.grass { fill: #a5d884 }
.lawn { fill: #b7e296 }
.doorstep { fill: #f6e7c8 }
.compass { fill: #38692f; font-size: 17px }

.shadow { fill: rgb(40 80 40 / 0.2) }
.wall { fill: #fff6e6 }
.roof { fill: #e2694a; stroke: #e2694a; stroke-width: 3; stroke-linejoin: round }
.door { fill: #7a5a8c }
.window { fill: var(--gold) }
.steam { fill: white; animation: steam 3s ease-out infinite }

.ring { fill: none; stroke: white; stroke-width: 2; stroke-dasharray: 2 8; stroke-linecap: round }

.brass { fill: #f0c66b; stroke: #c48d2e; stroke-width: 1.5 }
.pennant { fill: #e2694a }
.collar { fill: var(--tint); stroke: var(--tint-shade); stroke-width: 1.5 }

.cat { --cloth: #e2694a }
.rabbit { --cloth: #3f9fb5 }
.bear { --cloth: #e8a92e }
.owl { --cloth: #d65f9a }

.deck { fill: #f0cf9c; stroke: #b9772a; stroke-width: 1.5; stroke-linejoin: round }
.deck-edge { fill: #b9772a; stroke: #b9772a; stroke-width: 3; stroke-linejoin: round }
.railing { fill: none; stroke: #8d5a25; stroke-width: 2.2; stroke-linecap: round }
.stem { stroke: #8d5a25; stroke-width: 2 }
.parasol, .jumper { fill: var(--cloth); stroke: #4a3b55; stroke-width: 1.2; stroke-linejoin: round }

.tag rect { fill: rgb(255 255 255 / 0.92) }
.tag text { fill: var(--ink); font-size: 17px }

.served rect { fill: var(--good) }
.served text { fill: white }

.plate { fill: white; stroke: #4a3b55 }
.toast { fill: #e0a04a }
.yolk { fill: var(--gold) }
.heart { fill: #f0567a; stroke: white; stroke-width: 1.5 }
.breakfast, .heart { animation: pop 0.5s cubic-bezier(0.3, 1.8, 0.5, 1) }

@keyframes pop {
  from { scale: 0 }
}

@keyframes steam {
  from { opacity: 0.9 }
  to { opacity: 0; translate: 6px -22px }
}

@media (prefers-reduced-motion: reduce) {
  .steam, .breakfast, .heart { animation: none }
}
