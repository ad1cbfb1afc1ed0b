p:not(.muted) { color: var(--foreground) }
h2 { outline: none }
pre.verbatim { flex: none; margin-bottom: 1rem; background: var(--desk) }
