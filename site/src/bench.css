.bench {
  display: flex;
  flex: 1;
  flex-direction: column;
  gap: 0.6rem;
  min-height: 0;
  margin: -0.3rem;
  padding: 0.3rem;
  overflow-y: auto;
}

section { position: relative; outline: none }

/* The pole's list takes the spare room, and fills from the bottom as the pole does. */
.threaded { display: flex; flex: 1; flex-direction: column }

.bench :global(.sortable) { display: flex; flex-direction: column; gap: 3px; min-height: 2.75rem }

.threaded :global(.sortable) {
  flex: 1;
  justify-content: flex-end;
  padding: 4px;
  border-radius: 14px;
  background:
    linear-gradient(90deg, #f0c66b, #d59a36) center / 6px 100% no-repeat,
    rgb(120 150 220 / 0.16);
}

.bench :global(.sortable-row) {
  gap: 0;
  margin: 0;
  padding: 0 0.35rem 0 0;
  border: 0;
  border-radius: 11px;
  background: white;
  box-shadow: 0 1px 2px rgb(60 70 140 / 0.15);
}

.cloud { display: flex; flex: 1; align-items: center; gap: 0.4rem; min-width: 0; height: 2.7rem }
.loose .cloud { cursor: pointer }
.loose :global(.sortable-row:hover) { background: #fff8ec }

.shape { flex: none; width: 2.3rem; height: 2.3rem }
.shape rect { fill: var(--tint); stroke: var(--tint-edge); stroke-width: 0.09 }

.facts { flex: 1; min-width: 0 }
.facts :is(p, span) { white-space: nowrap }
.facts p { margin: 0; color: var(--soft-ink); font-size: 0.78rem; line-height: 1.35 }
.facts b { margin-right: 0.15rem; color: var(--ink); font-size: 0.9rem }
.detail { display: flex; gap: 0.35rem }
.place:empty { display: none }
.melts { display: flex; align-items: center; gap: 1px; color: #a2470c; font-weight: 600 }

.flip[aria-pressed="true"] { border-color: var(--ink); background: var(--ink); color: white }

.none {
  position: absolute;
  bottom: 0.6rem;
  left: 50%;
  margin: 0;
  padding: 0.2rem 0.7rem;
  border-radius: 1rem;
  background: rgb(255 255 255 / 0.9);
  color: var(--soft-ink);
  font-size: 0.82rem;
  white-space: nowrap;
  translate: -50%;
  pointer-events: none;
}

.tools { display: flex; flex-wrap: wrap }
.tools .ghost:not(.icon) { padding-inline: 0.6rem }

@media (width <= 66rem) {
  .bench { flex: none; overflow: visible }

  .tools {
    position: sticky;
    bottom: 0;
    margin: 0 -0.75rem;
    padding: 0.5rem 0.75rem;
    background: white;
    box-shadow: 0 -4px 14px rgb(60 70 140 / 0.12);
  }
}
