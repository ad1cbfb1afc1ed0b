.bug {
  position: relative;
  display: flow-root;
  margin: 0 0 8px;
  border-radius: 10px;
  background: var(--paper);
  box-shadow: 0 0 0 1px #0000000d, 0 1px 3px #00000014;
  transition: opacity 120ms;
}

/* A merged card has the edge of another showing under it. */
.merged {
  margin-bottom: 13px;
  box-shadow: 0 0 0 1px #0000000d, 0 1px 2px #0003, 0 10px 0 -5px var(--paper), 0 11px 2px -5px #0003;
}

.bug > :global(.suggestion) { margin: -2px 8px 8px }
.top { position: relative }
.top > :global(button) { position: absolute; inset: auto 6px 8px auto }

.summary {
  display: grid;
  grid-template-columns: minmax(0, 1fr);
  gap: 8px;
  padding: 12px;
  cursor: grab;
  user-select: none;
}

.held { opacity: 0.4 }
.likely { outline: 2px dashed var(--ring) }
.aimed { outline: 3px solid var(--ring) }

.likely::after, .aimed::after {
  content: "Likely duplicate";
  position: absolute;
  z-index: 1;
  inset: auto 10px -9px auto;
  padding: 1px 8px;
  border-radius: 1em;
  background: var(--ring);
  color: var(--ring-foreground);
  font-size: 0.7rem;
  font-weight: 600;
}

.aimed::after { content: "Drop to merge" }
.came-back { background: linear-gradient(var(--destructive-soft), var(--paper) 70%) }

h3 { margin: 0; font-size: 0.9rem; line-height: 1.3; overflow-wrap: anywhere; text-wrap: wrap }
h3 button { font: inherit; text-align: start; pointer-events: none }

.error {
  padding: 3px 6px;
  border: 0;
  border-radius: 5px;
  background: var(--desk);
  color: var(--destructive);
  font: 0.7rem var(--mono);
  white-space: nowrap;
  overflow: hidden;
  text-overflow: ellipsis;
}

.facts {
  display: flex;
  flex-wrap: wrap;
  align-items: center;
  gap: 6px 8px;
  margin: 0;
  color: var(--muted-foreground);
  font-size: 0.75rem;
  overflow-wrap: anywhere;
}

.card-number { font-weight: 600 }
.owed { display: flex; align-items: center; gap: 4px; color: var(--ring); font-weight: 600 }
.owed :global(svg) { width: 1.1em; height: 1.1em }
.versions { font: 0.72rem var(--mono) }

.people { display: flex; align-items: center; gap: 2px; padding-inline-end: 22px }
.people > :global(:not(.headcount)) { flex: none; width: 22px; height: 22px; font-size: 0.58rem }
.headcount { margin-inline-start: 3px }
.unbroken { white-space: nowrap }

.changed { animation: glow 1.5s ease-out }

@keyframes glow {
  0%, 30% { box-shadow: 0 0 0 3px var(--stage), 0 0 14px var(--stage) }
}
