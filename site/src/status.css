.as-typed { white-space: pre-wrap; overflow-wrap: anywhere; overflow-x: clip }
.solved { padding: 0.05rem 0.55rem; border-radius: 1rem; background: var(--gold) }

.conditions { display: flex; flex-wrap: wrap; gap: 0.4rem; margin: 0.55rem 0 0; padding: 0 }

.conditions li {
  display: flex;
  align-items: center;
  gap: 0.35rem;
  margin: 0;
  padding: 0.2rem 0.7rem 0.2rem 0.5rem;
  border-radius: 1rem;
  background: rgb(255 255 255 / 0.62);
  font-size: 0.85rem;
  font-variant-numeric: tabular-nums;
}

.send { min-width: 8rem; margin-left: auto; font-weight: 700 }

@media (width <= 66rem) {
  .conditions { gap: 0.25rem; margin-top: 0.3rem }
  .conditions li { gap: 0.25rem; padding: 0.15rem 0.55rem 0.15rem 0.4rem; font-size: 0.78rem }
}
