.tower {
  position: absolute;
  inset: 0;
  width: 100%;
  height: 100%;
  overflow: visible;
  cursor: grab;
  touch-action: pan-y;
  user-select: none;
}

.tower:active { cursor: grabbing }

.turners { position: absolute; bottom: 0; left: 0; display: flex; gap: 0.3rem }
.turners button { background: rgb(255 255 255 / 0.62) }
