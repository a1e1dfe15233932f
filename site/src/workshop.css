.make-link {
  display: flex;
  flex: none;
  align-items: center;
  gap: 0.3rem;
  height: 2rem;
  padding: 0 0.7rem 0 0.6rem;
  border-radius: 1rem;
  background: rgb(255 255 255 / 0.55);
  color: var(--ink);
  font-size: 0.85rem;
  font-weight: 600;
  text-decoration: none;
}

.make-link:hover { background: white }
.make-link[aria-current] { box-shadow: 0 0 0 2.5px var(--ink) }

.ways { display: flex; align-items: center; justify-content: space-between; width: 100%; padding-bottom: 0.3rem }
.ways > p { margin: 0 0.5rem; color: var(--good); font-weight: 700 }
.blocked > p { color: var(--bad) }

.sides { display: flex; flex-wrap: wrap; align-items: center; justify-content: space-between; gap: 0.25rem }
.desk { display: flex; flex: 1; flex-direction: column; min-height: 0; margin: 0; padding: 0 }
