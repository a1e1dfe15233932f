.share { width: min(32rem, 100vw - 1.5rem); color: var(--ink); font-size: 0.92rem }

h2 { font: 700 1.3rem var(--font-heading); white-space: pre-wrap; overflow-wrap: anywhere }
textarea { width: 100%; max-height: 6.5rem; word-break: break-all; resize: none }
[role="status"] { color: var(--good); font-weight: 600 }
