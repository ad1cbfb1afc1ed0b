article { display: block; border-radius: 10px; background: var(--paper); box-shadow: 0 0 0 1px var(--border) }

.byline {
  display: flex;
  flex-wrap: wrap;
  align-items: center;
  gap: 4px 8px;
  min-height: 2.6rem;
  padding: 6px 6px 6px 12px;
  border-bottom: 1px solid var(--border);
  font-size: 0.82rem;
  overflow-wrap: anywhere;
}

.tools { display: flex; margin-inline-start: auto }
.tools > button { scroll-margin-block: 4rem }

.cut { margin: 0; padding: 0 12px 12px; font-size: 0.78rem; font-style: italic }

form {
  display: grid;
  grid-template-columns: minmax(0, 2fr) minmax(0, 1fr);
  gap: 10px;
  max-width: none;
  padding: 12px;
  border-bottom: 1px solid var(--border);
}

form .row { grid-column: 1 / -1 }
