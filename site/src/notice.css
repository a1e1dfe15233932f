.notice {
  position: relative;
  grid-area: scene;
  align-self: end;
  display: grid;
  justify-items: center;
  outline: none;
  pointer-events: none;
}

.note {
  display: grid;
  grid-template: "title action close" "detail action close" / minmax(0, 1fr) auto auto;
  align-items: center;
  gap: 0.1rem 0.5rem;
  width: min(100%, 40rem);
  padding: 0.75rem 1rem;
  border-radius: 18px;
  background: white;
  box-shadow: 0 0 0 2px var(--accent-color), 0 10px 30px rgb(60 70 140 / 0.25);
  pointer-events: auto;
  animation: rise 0.3s ease-out;
}

.won { --accent-color: var(--good) }
.hinted, .refused { --accent-color: var(--caution) }
.lost { --accent-color: var(--bad) }

.note h3 { margin: 0; color: var(--accent-color); font: 700 1.2rem var(--font-heading) }
.note p { grid-area: detail; margin: 0; font-size: 0.92rem; line-height: 1.35 }
.note p:has(+ .close) { grid-column-end: action }
.note :is(button, .button) { grid-area: action }
.note button.close { grid-area: close; justify-self: end; margin-right: -0.5rem }

.reason { padding: 0.3rem 0.6rem; border: 2px solid var(--caution); border-radius: 10px; color: var(--ink) }
.reason b { color: var(--caution) }

@keyframes rise {
  from { opacity: 0; translate: 0 0.75rem }
}

@media (prefers-reduced-motion: reduce) {
  .note { animation: none }
}

@media (height < 40rem) {
  .note { padding-block: 0.4rem }
}

@media (width <= 66rem) {
  .notice { position: fixed; inset: auto var(--note-margin) var(--note-bottom) }
  .note { grid-template: "title close" "detail action" / minmax(0, 1fr) auto; padding-block: 0.3rem 0.6rem }
}

/* On its side, the note lies over the lists alone. */
@media (36rem <= width <= 66rem) and (height <= 36rem) {
  .notice { left: auto; width: calc(var(--lists-width) - 2 * var(--note-margin)) }
}
