.ways { display: flex; align-items: center; justify-content: space-between; width: 100%; padding-bottom: 0.3rem }
.ways > p { margin: 0 0.5rem; color: var(--good); font-weight: 700 }
.blocked > p { color: var(--bad) }

.sides { display: flex; flex-wrap: wrap; align-items: center; justify-content: space-between; gap: 0.25rem }
.desk { display: flex; flex: 1; flex-direction: column; min-height: 0; margin: 0; padding: 0 }
