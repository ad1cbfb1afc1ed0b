.replies { display: grid; grid-template-columns: minmax(0, 1fr); gap: 8px; outline: none; scroll-margin-top: 1rem }
hgroup { display: block; margin: 0 }
h3 { margin: 0; font-size: 0.9rem }
h4 { margin: 0; font-size: 0.85rem }
h4 span { font-weight: 400 }
p { max-width: none; margin: 0; font-size: 0.8rem; overflow-wrap: anywhere }
.jump { font-size: 0.8rem }

.reply {
  display: grid;
  grid-template-columns: minmax(0, 1fr);
  gap: 6px;
  padding: 10px 12px;
  border-radius: 10px;
  background: var(--paper);
  box-shadow: 0 0 0 1px var(--border);
}

.reply .row { --gap: 6px; margin-top: 2px }

/* However many people there are, the buttons stay near the top of their group. */
.recipients { max-height: 4.5lh; color: var(--muted-foreground); overflow-y: auto; scrollbar-width: thin }
.message { padding-inline-start: 10px; border-inline-start: 3px solid var(--border); color: var(--foreground) }

@media (max-width: 640px) {
  .reply .row { --gap: 4px }
  .reply button { padding-inline: 7px }
}
