main {
  display: grid;
  flex: 1;
  grid-template-columns: minmax(19rem, 1.5fr) repeat(4, minmax(13.5rem, 1fr));
  grid-template-rows: minmax(0, 1fr);
  gap: 12px;
  min-height: 0;
  padding: 0 16px 16px;
  overflow-x: auto;
}

section {
  position: relative;
  display: flex;
  flex-direction: column;
  border-top: 3px solid var(--stage);
  border-radius: 4px 4px 12px 12px;
  background: linear-gradient(color-mix(in srgb, var(--stage) 10%, var(--tray)), var(--tray) 9rem);
}

h2 { display: flex; align-items: center; gap: 8px; margin: 0; padding: 10px 14px 6px; font-size: 0.9rem }

.count {
  padding: 1px 8px;
  border-radius: 1em;
  background: color-mix(in srgb, var(--stage) 20%, transparent);
  font-size: 0.75rem;
}

.pile { position: relative; flex: 1; padding: 4px 8px 16px; overflow-y: auto; scrollbar-width: thin }
ul { margin: 0; padding: 0; list-style: none }
.vacant { margin: 24px 12px; color: var(--muted-foreground); font-size: 0.82rem; text-align: center }

.aimed { background: color-mix(in srgb, var(--stage) 16%, var(--tray)) }

.landing {
  margin: 8px;
  padding: 16px 8px;
  border: 2px dashed var(--stage);
  border-radius: 10px;
  font-size: 0.82rem;
  font-weight: 600;
  text-align: center;
}

@media (max-width: 640px) {
  main { grid-template-columns: repeat(5, 84vw); padding: 0 12px 8px }
  section { scroll-margin-inline: 8vw }
}

/* The look shows `narrow-only` up to this width. */
@media (max-width: 48rem) {
  nav { display: flex; gap: 4px; padding: 0 12px }
  nav button { display: block; flex: 1; padding: 10px 0 12px; border-top: 3px solid var(--stage); border-radius: 0; font-size: 0.78rem; text-align: center }
}
