.reply-list { width: min(40rem, 100vw); max-width: none; background: var(--desk) }
.heading { display: flex; align-items: center; justify-content: space-between; gap: 8px }
section { outline: none }
h2 { margin: 0; font-size: 1.3rem }
h3 { margin: 0 0 6px; font-size: 0.9rem; line-height: 1.3; overflow-wrap: anywhere; text-wrap: wrap }
p { margin: 0; font-size: 0.8rem }
ul { margin: 0; padding: 0; list-style: none }
.listed { margin: 0; padding-top: 16px }
