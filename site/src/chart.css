.chart { flex: 1; width: 100%; min-height: 0; user-select: none }

text { text-anchor: middle }

.column { fill: rgb(120 150 220 / 0.17) }
.column:nth-of-type(even) { fill: rgb(120 150 220 / 0.08) }
.rule { stroke: rgb(255 255 255 / 0.9) }
.rule.wanted { stroke: #b9772a; stroke-dasharray: 3 3 }
.axis { fill: var(--soft-ink); font-size: 11px }
.axis.wanted { fill: #8d4f06; font-size: 13px; font-weight: 700 }
.doorstep { fill: #6fae62 }

.slice, .climber, .guest { transition: translate 0.35s ease }
.slice rect { fill: var(--tint); stroke: var(--tint-edge); stroke-width: 1 }
.slice text { fill: var(--ink); font-size: 11.5px }

.thin .slice text { font-size: 11.5px }

.gone .slice rect { fill-opacity: 0.15; stroke-dasharray: 4 3 }

.climber > rect { fill: rgb(255 255 255 / 0.55); stroke: white }
.trouble { fill: rgb(200 40 63 / 0.16); stroke: var(--bad); stroke-width: 2.5 }

.ghost-step { opacity: 0.75 }
.ghost-step .slice rect { fill: var(--tint-light); stroke-dasharray: 4 3 }

.making-room { translate: -20px }
.marker > rect { fill: #b9772a; stroke: white; stroke-width: 1 }
.marker.met > rect { fill: var(--good) }

.orders { display: grid; gap: 2px; margin: 0; padding: 0; list-style: none; font-size: 0.82rem }
.orders li { display: flex; align-items: center; gap: 0.4rem; margin: 0; white-space: nowrap }
.orders svg { flex: none; width: 1.4rem; height: 1.4rem }
.state { margin-left: auto; color: var(--good); font-weight: 600 }

@media (prefers-reduced-motion: reduce) {
  .slice, .climber, .guest { transition: none }
}

/* The chart is small here, so its lettering is larger. */
@media (width <= 66rem), (height < 40rem) {
  .axis { font-size: 15px }
  .axis.wanted { font-size: 17px }
  .slice text { font-size: 15px }
}

/* Where there's least room, the list is left to screen readers. */
@media (width <= 66rem), (height < 30rem) {
  .orders { position: absolute; clip-path: inset(50%); width: 1px; height: 1px; overflow: hidden }
}
