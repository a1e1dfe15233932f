/* With the stroke under the fill, only the outside of a row of puffs is outlined. */
path { paint-order: stroke; stroke-linejoin: round }

.layer { fill: var(--tint); stroke: var(--tint-shade); stroke-width: 3.5 }
.top { fill: var(--tint-light); stroke: var(--tint); stroke-width: 2 }

.cloud-slice { transition: opacity 0.45s }
.gone { opacity: 0.2 }
