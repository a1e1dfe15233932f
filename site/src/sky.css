.sky {
  position: fixed;
  inset: 0;
  z-index: -1;
  overflow: hidden;
  background: linear-gradient(#8fc3f2, #c9dcf7 55%, #ffe3d0);
}

.sun {
  position: absolute;
  top: 52vh;
  left: 2vw;
  width: 5.5rem;
  height: 5.5rem;
  border-radius: 50%;
  background: #fff4c4;
  box-shadow: 0 0 0 1rem rgb(255 244 196 / 0.35), 0 0 6rem 3rem rgb(255 236 170 / 0.75);
  transition: translate 0.3s linear;
}

svg { position: absolute; overflow: visible; fill: white; animation: drift 26s ease-in-out infinite alternate }
svg:nth-of-type(1) { top: 60vh; left: -3vw; width: 11rem; opacity: 0.7 }
svg:nth-of-type(2) { top: 28vh; left: 37vw; width: 7rem; opacity: 0.5; animation-delay: -9s }
svg:nth-of-type(3) { top: 89vh; left: -5vw; width: 22rem; opacity: 0.65; animation-delay: -17s }
svg:nth-of-type(4) { top: 86vh; left: 32vw; width: 26rem; opacity: 0.55; animation-delay: -4s }

@keyframes drift {
  to { translate: 3rem }
}

@media (prefers-reduced-motion: reduce) {
  svg { animation: none }
}

/* A narrow screen has no room beside the tower for a sun. */
@media (width <= 66rem) {
  .sky { background: #b3d3f5 }
  .sky > * { display: none }
}
