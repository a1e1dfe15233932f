.turners { position: absolute; top: -1.9rem; right: 0; display: flex; gap: 0.3rem }
.turners button { background: rgb(255 255 255 / 0.62) }

@media (max-width: 66rem) {
  .turners { inset: auto 0.25rem 0 0; justify-content: space-between }
}
