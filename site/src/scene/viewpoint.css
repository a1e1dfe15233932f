/* In a wide window they're beside the title, since a short one's note can fill the whole picture. */
.turners { grid-area: brief; place-self: start end; display: flex; gap: 0.3rem }
.turners button { background: rgb(255 255 255 / 0.62) }

@media (width <= 66rem) {
  .turners {
    position: relative;
    grid-area: scene;
    place-self: end stretch;
    justify-content: space-between;
    margin-right: 0.25rem;
  }
}
