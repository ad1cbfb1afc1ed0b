header { display: flex; flex-wrap: wrap; align-items: center; gap: 8px 4px; padding: 12px 16px }
hgroup { display: block; flex: 1; margin: 0 6px }
h1 { margin: 0; font-size: 1.1rem; line-height: 1.2; white-space: nowrap }
.totals { margin: 0; color: var(--muted-foreground); font-size: 0.78rem }
.search { width: 18rem; margin-inline-end: 8px; background-color: var(--paper) }

@media (max-width: 640px) {
  header { padding: 10px 12px }
  .search { order: 1; width: 100%; margin: 0 }
}
