.help { width: min(38rem, 100vw - 1.5rem); color: var(--ink); font-size: 0.92rem }

h2 { font: 700 1.5rem var(--font-heading); outline: none }

h3 { font: 700 1.15rem var(--font-heading) }

.rules { display: grid; grid-template-columns: auto 1fr; gap: 0.5rem 1rem }
.rules dt { color: var(--primary-text); font-weight: 700 }
.rules dd { margin: 0 }

.help :global(.shortcuts) { padding-top: 0.75rem; border-top: 1px solid var(--border) }
