.reason { padding: 0.3rem 0.6rem; border: 2px solid var(--caution); border-radius: 10px; color: var(--ink) }
.reason b { color: var(--caution) }
