ul { margin: 0; padding: 0 3px; overflow-y: auto; list-style: none }
.drafts { max-height: 42dvh }
.drafts:has(li) { min-height: 4rem }
.missing { display: grid; gap: 0.4rem }
.missing ul { max-height: 16dvh }
.missing li { padding: 0.25rem 0 }

li {
  display: grid;
  grid-template-columns: minmax(0, 1fr) minmax(0, 13rem);
  align-items: center;
  gap: 0.2rem 0.75rem;
  margin: 0;
  padding: 0.5rem 0;
  border-top: 1px solid var(--border);
}

time, small { color: var(--muted-foreground) }
.note, .finding { grid-column: 1 / -1 }

@media (max-width: 36rem) {
  li { grid-template-columns: minmax(0, 1fr) }
}
