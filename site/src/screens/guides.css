.sheet {
  display: grid;
  gap: 1.1rem;
  max-width: 60rem;
  padding: clamp(1rem, 3vw, 2.25rem);
  border: 1px solid var(--border);
  border-radius: var(--radius);
  background: var(--card);
}

.giveaway { max-width: 60rem; margin: 0 0 0.75rem }
.sheet h2 { font-size: 1.8rem }

.revelation {
  display: flex;
  gap: 0.5rem;
  align-items: center;
  margin: 0;
  color: var(--primary-text);
  font-weight: 600;
}

.sheet section {
  display: grid;
  grid-template-columns: 11rem minmax(0, 1fr);
  gap: 0.5rem 1.25rem;
  margin: 0;
  padding-top: 1.1rem;
  border-top: 1px solid var(--border);
  break-inside: avoid;
}

.sheet section > * { margin: 0 }
.sheet section header { display: block }
.sheet h3 { font: 700 1.1rem/1.25 var(--font-heading) }
time, small { color: var(--muted-foreground); font-size: 0.82rem }

/* Each line is beside its reply. */
ul { display: grid; grid-template-columns: 1fr 1fr; gap: 0.3rem; padding: 0; list-style: none }

li {
  display: grid;
  align-content: start;
  gap: 0.1rem;
  margin: 0;
  padding: 0.35rem 0.7rem 0.45rem;
  border-radius: 6px;
}

li.changed {
  background: light-dark(#fff7df, #2d2515);
  box-shadow: inset 3px 0 var(--primary-text);
  print-color-adjust: exact;
}

.was { color: var(--foreground) }

/* This list may run on over many pages. */
.sheet .to-fix { break-inside: auto }
.to-fix ul { grid-template-columns: minmax(0, 1fr) }
.to-fix li { overflow-wrap: anywhere; break-inside: avoid }

@media screen and (max-width: 48rem) {
  .sheet section { grid-template-columns: minmax(0, 1fr) }
}

@media print {
  .on-screen { display: none }
  .sheet { padding: 0; border: 0 }
}
