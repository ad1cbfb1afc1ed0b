.notice {
  max-width: none;
  margin: 0 16px 12px;
  padding: 8px 14px;
  border-radius: 8px;
  background: var(--paper);
  box-shadow: 0 0 0 1px var(--border);
  font-size: 0.82rem;
}

.link { font-size: inherit }

@media (max-width: 640px) {
  .notice { margin: 0 12px 10px }
}
