.comparison { width: min(58rem, 100vw - 1.5rem); max-width: none }
.sides { display: grid; grid-template-columns: repeat(auto-fit, minmax(16rem, 1fr)); gap: 12px }
.side-of { border-top: 3px solid var(--stage); border-radius: 4px 4px 10px 10px; background: var(--desk) }
h3 { margin: 10px 12px 0; font-size: 0.85rem }
small { font-weight: 400 }
pre { max-height: 50dvh; overflow-y: auto }
footer { display: flex; flex-wrap: wrap; justify-content: end; gap: 8px }
