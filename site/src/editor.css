.editor {
  display: flex;
  flex: 1;
  flex-direction: column;
  gap: 0.8rem;
  min-height: 0;
  margin: -0.3rem;
  padding: 0.3rem;
  overflow-y: auto;
}

section { outline: none }

.settings { display: grid; grid-template-columns: 1fr 1fr; gap: 0.4rem 0.5rem }
.settings label { gap: 0.1rem; min-width: 0; margin: 0 }
.wide { grid-column: 1 / -1 }

ul { display: grid; gap: 3px; margin: 0 0 0.4rem; padding: 0; list-style: none }

li {
  min-width: 0;
  margin: 0;
  padding: 0.25rem 0.35rem;
  border-radius: 11px;
  background: white;
  box-shadow: 0 1px 2px rgb(60 70 140 / 0.15);
}

.balcony, .recipe > div { display: flex; align-items: center; gap: 0.3rem }
.recipe { display: grid; grid-template-columns: minmax(0, 1fr); gap: 0.2rem }
.recipe label { flex: none; margin: 0 0 0 0.3rem; font-weight: 400 }

li select { flex: 1 1 auto; width: auto; min-width: 0; padding-inline: 0.5rem 1.6rem }
.balcony svg { flex: none; width: 1.6rem; height: 1.6rem }
.balcony b { flex: none; width: 3.1rem; font-size: 0.9rem }
.balcony small { color: var(--soft-ink) }
.remove { flex: none }

@media (width <= 66rem) {
  .editor { flex: none; overflow: visible }
}
