.change {
  display: grid;
  grid-template-columns: 5.2rem minmax(0, 1fr) auto auto;
  align-items: center;
  gap: 0.2rem 1rem;
  margin: 0;
  padding: 0.3rem 0;
  border-top: 1px solid var(--border);
  font-size: 0.9rem;
}

.cue { font-variant-numeric: tabular-nums; white-space: nowrap }
.words { display: grid; line-height: 1.3 }
.shift { display: flex; flex-wrap: wrap; gap: 0.2rem 0.75rem }
.was { padding-inline-end: 0.75rem; border-inline-end: 1px solid var(--muted-foreground) }
.now small { color: var(--foreground); font-weight: 700 }
.outcome { display: flex; align-items: center; justify-content: flex-end; gap: 0.3rem }
.outcome :global(.badge) { justify-content: center; min-width: 5.8rem }
small { color: var(--muted-foreground) }
.elsewhere { margin: 0.5rem 0 0 }

@media (max-width: 56rem) {
  .change { grid-template-columns: 4.6rem minmax(0, 1fr) }
  .shift, .outcome { grid-column: 2; justify-content: flex-start }
}
