.towers {
  display: flex;
  gap: 0.3rem;
  min-width: 0;
  padding: 5px;
  overflow-x: auto;
  scroll-padding-inline: 1.5rem;
  scrollbar-width: none;
}

/* Every link is the same pill. */
a {
  display: flex;
  flex: none;
  align-items: center;
  height: 2rem;
  border-radius: 1rem;
  background: rgb(255 255 255 / 0.55);
  color: var(--ink);
  font-size: 0.85rem;
  font-weight: 600;
  text-decoration: none;
}

a:hover { background: white }
a.solved { background: var(--gold) }
a[aria-current] { box-shadow: 0 0 0 2.5px var(--ink) }

.towers a { position: relative; justify-content: center; gap: 0.2rem; min-width: 2rem; padding: 0 0.4rem }
.make-link { gap: 0.3rem; padding: 0 0.7rem 0 0.6rem }
