.share { width: min(32rem, 100vw - 1.5rem); color: var(--ink); font-size: 0.92rem }

h2 { font: 700 1.3rem var(--font-heading) }
h2, .offered-advice { white-space: pre-wrap; overflow-wrap: anywhere }
.offered-advice { padding-left: 0.6rem; border-left: 3px solid var(--gold) }
textarea { width: 100%; max-height: 6.5rem; word-break: break-all; resize: none }
[role="status"] { color: var(--good); font-weight: 600 }
