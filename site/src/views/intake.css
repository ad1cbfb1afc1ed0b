.intake { margin-bottom: 8px }
form { display: grid; grid-template-columns: minmax(0, 1fr); gap: 8px }

textarea {
  min-height: 3.6rem;
  max-height: 14rem;
  border-style: dashed;
  border-radius: 10px;
  background: color-mix(in srgb, var(--paper) 60%, transparent);
  resize: none;
}

textarea:focus { border-style: solid; background: var(--paper) }
button { width: 100%; margin-bottom: 6px }
label { font-size: 0.8rem }

.preview { display: grid; grid-template-columns: minmax(0, 1fr); gap: 6px; margin: 0; padding: 0 4px; list-style: none }
.preview li { margin: 0; padding-inline-start: 8px; border-inline-start: 2px solid var(--input); font-size: 0.8rem }
.preview li > * { display: block; overflow: hidden; white-space: nowrap; text-overflow: ellipsis }
.preview li > small { white-space: normal; overflow-wrap: anywhere }
