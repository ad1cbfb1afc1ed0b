/* A reversed row starts out scrolled to its end, which has the newest release. */
.release-line {
  display: flex;
  flex: none;
  flex-direction: row-reverse;
  border-radius: 10px;
  background: var(--paper);
  box-shadow: 0 0 0 1px var(--border);
  overflow-x: auto;
}

.releases { display: flex; flex: 1; margin: 0; padding: 16px 12px 10px; list-style: none }

li {
  --before: var(--input);
  --after: var(--input);
  display: grid;
  flex: 1 0 0;
  grid-template-rows: 1fr auto auto;
  gap: 4px;
  min-width: min-content;
  margin: 0;
  text-align: center;
}

.has-fix { --before: var(--success-mark); --after: var(--success-mark) }
.carries-fix { --before: var(--input) }

.track {
  min-width: 3.5rem;
  height: 14px;
  background:
    radial-gradient(circle, var(--after) 5px, transparent 6px),
    linear-gradient(to right, var(--before) 50%, var(--after) 50%) center / 100% 2px no-repeat;
}

.marks { display: flex; flex-wrap: wrap-reverse; place-content: flex-start center; gap: 3px }
.marks > * { padding: 2px 8px; border-radius: 1em; font-size: 0.72rem; font-weight: 600 }
.dot { background: var(--accent) }
.returned { background: var(--destructive-fill); color: var(--destructive-foreground) }
.marks .flag { border-radius: 4px; background: var(--success); color: var(--paper) }
.release { font: 0.74rem var(--mono) }
