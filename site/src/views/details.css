.details { width: min(40rem, 100vw); max-width: none; background: var(--desk) }
.heading, section { display: grid; grid-template-columns: minmax(0, 1fr); gap: 10px; outline: none }
.heading { gap: 2px }
.title { display: flex; flex-direction: row; align-items: center; gap: 8px; max-width: none }
.title > :first-child { flex: 1; min-width: 0 }
h2 { margin: 0; font-size: 1.3rem; line-height: 1.25; overflow-wrap: anywhere; text-wrap: wrap }
h3 { margin: 0; font-size: 0.9rem }
.link { font-size: 0.8rem }

.stages { display: grid; grid-template-columns: repeat(5, 1fr); gap: 4px }

.stages button {
  display: block;
  padding: 7px 4px;
  border-top: 4px solid color-mix(in srgb, var(--stage) 30%, transparent);
  border-radius: 2px 2px 6px 6px;
  color: var(--muted-foreground);
  font-size: 0.78rem;
  text-align: center;
}

.stages button:is(:hover, [aria-pressed="true"]) { background: color-mix(in srgb, var(--stage) 14%, transparent) }
.stages button[aria-pressed="true"] { border-color: var(--stage); color: var(--foreground); font-weight: 600 }
