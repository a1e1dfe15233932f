rect {
  opacity: 0;
  fill: var(--tint);
  stroke: var(--tint-edge);
  animation: burst 2.4s cubic-bezier(0.1, 0.7, 0.4, 1);
}

@keyframes burst {
  from { opacity: 1; translate: 0 0; rotate: 0rad }
  65% { opacity: 1 }
}

@media (prefers-reduced-motion: reduce) {
  rect { animation: none }
}
