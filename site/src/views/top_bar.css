header { display: flex; flex-wrap: wrap; align-items: center; gap: 8px 4px; padding: 12px 16px }
hgroup { display: block; flex: 1; margin: 0 6px }
h1 { margin: 0; font-size: 1.1rem; line-height: 1.2; white-space: nowrap }
.totals { margin: 0; color: var(--muted-foreground); font-size: 0.78rem }
.finders { display: flex; gap: 8px; margin-inline-end: 8px }
.finders button { flex: none }
.search { width: min(18rem, 100vw - 40rem); background-color: var(--paper) }

@media (max-width: 48rem) {
  .finders { order: 1; width: 100%; margin: 0 }
  .search { flex: 1; width: 0 }
}

@media (max-width: 640px) {
  header { padding: 10px 12px }
}
