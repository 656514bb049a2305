.scroll-hint {
  position: absolute;
  inset: 0 0 0 auto;
  z-index: 4;
  display: flex;
  align-items: center;
  justify-content: flex-end;
  width: 0;
  overflow: hidden;
  background: linear-gradient(to left, var(--background) 35%, transparent);
  pointer-events: none;
}

.scroll-hint :global(svg) { flex: none; width: 1.4rem; height: 1.4rem; color: var(--foreground) }

@container scroll-state(scrollable: right) {
  .scroll-hint { width: 3rem }
}
