.bug {
  position: relative;
  display: grid;
  grid-template-columns: minmax(0, 1fr);
  gap: 8px;
  margin: 0;
  padding: 12px;
  border-radius: 10px;
  background: var(--paper);
  box-shadow: 0 0 0 1px #0000000d, 0 1px 3px #00000014;
  transition: box-shadow 120ms, opacity 120ms;
}

.bug:hover { box-shadow: 0 0 0 1px #00000014, 0 4px 12px #0000001f }
.came-back { background: linear-gradient(var(--destructive-soft), var(--paper) 70%) }

h3 { margin: 0; font-size: 0.9rem; line-height: 1.3; overflow-wrap: anywhere; text-wrap: wrap }

.error {
  padding: 3px 6px;
  border: 0;
  border-radius: 5px;
  background: var(--desk);
  color: var(--destructive);
  font: 0.7rem var(--mono);
  white-space: nowrap;
  overflow: hidden;
  text-overflow: ellipsis;
}

.facts, footer {
  display: flex;
  align-items: center;
  gap: 6px 8px;
  margin: 0;
  color: var(--muted-foreground);
  font-size: 0.75rem;
}

.facts { flex-wrap: wrap; overflow-wrap: anywhere }
.card-number { font-weight: 600 }
.versions { font: 0.72rem var(--mono) }

.faces { display: flex; gap: 2px }
.faces:empty { display: none }
.faces > :global(*) { width: 22px; height: 22px; font-size: 0.58rem }
.headcount { flex: 1 }
footer > :global(button) { margin: -6px }
