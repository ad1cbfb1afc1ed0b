.carried {
  position: fixed;
  z-index: 10;
  top: min(var(--y) + 14px, 100dvh - 8rem);
  left: min(var(--x) + 10px, 100vw - 17rem);
  display: grid;
  gap: 6px;
  width: 16rem;
  padding: 12px;
  border-radius: 10px;
  background: var(--paper);
  box-shadow: 0 0 0 1px #8884, 0 14px 32px #00000040;
  font-size: 0.8rem;
  overflow-wrap: anywhere;
  rotate: 1.5deg;
  pointer-events: none;
}

p { margin: 0; color: var(--muted-foreground) }
