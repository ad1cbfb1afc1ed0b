.suggestion {
  display: grid;
  grid-template-columns: minmax(0, 1fr);
  gap: 6px;
  padding: 8px 10px;
  border-radius: 8px;
  background: color-mix(in srgb, var(--stage) 7%, var(--paper));
  box-shadow: inset 0 0 0 1px color-mix(in srgb, var(--stage) 22%, transparent);
  font-size: 0.78rem;
}

p { margin: 0 }
.lookalike { overflow: hidden; white-space: nowrap; text-overflow: ellipsis }
.reasons, .answers { display: flex; flex-wrap: wrap; gap: 4px }
.answers > :first-child { background: var(--paper); box-shadow: 0 0 0 1px var(--stage); font-weight: 600 }

/* Words that don't fit on the first line are left out. */
.reasons { max-height: 1.5em; overflow: hidden; line-height: 1.5 }
.reasons > * { padding: 0 6px; border-radius: 4px; overflow-wrap: anywhere }
.same-error { background: var(--destructive-soft); color: var(--destructive); font-weight: 600 }

.outcome { display: flex; gap: 6px; font-weight: 600; line-height: 1.35 }
.outcome :global(svg) { flex: none; width: 1.1em; height: 1.35em }
.tone-plain { color: var(--muted-foreground); font-weight: 400 }
.tone-reopens { color: var(--destructive) }
.tone-unsure { color: var(--warning) }
.tone-holds { color: var(--success) }
