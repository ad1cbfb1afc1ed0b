h2 { outline: none }
pre.verbatim { flex: none; background: var(--desk) }
