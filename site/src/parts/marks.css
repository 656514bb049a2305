.form {
  display: inline-block;
  padding: 0.05em 0.55em;
  border-radius: 0.4em;
  background: var(--tone-fill, var(--muted));
  color: var(--tone, var(--muted-foreground));
  white-space: nowrap;
  print-color-adjust: exact;
}

.form[data-tone] { font-weight: 600 }
.name { margin-inline-start: 0.15em }

.tense {
  display: inline-flex;
  align-items: center;
  gap: 0.3em;
  color: var(--primary-text);
  font: 600 0.8rem var(--font-sans);
  white-space: nowrap;
}

.tense :global(svg) { width: 0.9em; height: 0.9em }

.caution { margin: 0; color: var(--primary-text); font-size: 0.85rem }

.caution :global(svg) {
  display: inline;
  width: 1em;
  height: 1em;
  margin-inline-end: 0.35em;
  vertical-align: -0.15em;
}
