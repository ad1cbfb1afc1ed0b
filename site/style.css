@import "stet/look";

@palette { color: #3d55c8; gray: warm; buttons: ink }

:root {
  --radius: 8px;
  --desk: light-dark(#f7f4ee, #161513);
  --tray: light-dark(#eeeae1, #1e1c1a);
  --paper: light-dark(#fff, #2a2825);
  --mono: ui-monospace, "SF Mono", Menlo, Consolas, "DejaVu Sans Mono", monospace;
}

body { background: var(--desk) }

.stage-inbox { --stage: light-dark(#6b665c, #a8a296) }
.stage-confirmed { --stage: light-dark(#c2710c, #f0a848) }
.stage-fixing { --stage: light-dark(#7a4fd0, #b194f5) }
.stage-fixed { --stage: light-dark(#14819c, #52c0dc) }
.stage-verified { --stage: light-dark(#25874a, #62cc88) }

.app { display: flex; flex-direction: column; height: 100dvh }

.badge svg { width: 1em; height: 1em }
mark { border-radius: 3px; background: light-dark(#fdeea8, #5c4d16); color: inherit }

/* A report's own text, with its spacing. */
.verbatim {
  margin: 0;
  padding: 12px;
  border: 0;
  background: none;
  font: 0.76rem/1.55 var(--mono);
  white-space: pre-wrap;
  overflow-wrap: anywhere;
}
