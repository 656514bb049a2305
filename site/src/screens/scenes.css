/* The threads count on every row being 3rem high. */
.orders { display: grid; grid-template-columns: minmax(0, 3fr) minmax(4rem, 1.3fr) minmax(0, 2fr) }
.orders section { display: block; margin: 0 }
.orders h2 { height: 2.5rem; margin: 0 }
.threads { width: 100%; margin-top: 2.5rem }

.threads path {
  fill: none;
  stroke: var(--input);
  stroke-width: 1.25;
  opacity: 0.6;
  vector-effect: non-scaling-stroke;
}

.threads path.out-of-order { stroke: var(--primary-text); stroke-width: 2.5; opacity: 1 }

.episode, .scene, .story :global(li) {
  display: flex;
  align-items: center;
  gap: 0.6rem;
  box-sizing: border-box;
}

.episode { height: 3rem; margin: 0; padding: 0.5rem 0.6rem 0 0; gap: 0.2rem }
.episode h3 { flex: 1; margin: 0; font-size: 0.95rem }

.scene, .story :global(li) {
  height: 2.75rem;
  min-height: 0;
  margin: 0 0 0.25rem;
  padding: 0 0.6rem;
  border: 1px solid var(--border);
  border-radius: var(--radius);
  background: var(--card);
}

.scene.out-of-order, .story :global(li):has(.out-of-order) {
  border-color: var(--primary-text);
  background: light-dark(#fdf5e3, #2d2515);
}

.story :global(ul) { display: block; margin: 0; padding: 0 }
.scene > div { display: grid; flex: 1; min-width: 0; line-height: 1.25 }
.story .title { flex: 1 }

time, small {
  color: var(--muted-foreground);
  font-size: 0.78rem;
  font-variant-numeric: tabular-nums;
}

h3, .title, .scene small {
  min-width: 0;
  overflow: hidden;
  text-overflow: ellipsis;
  white-space: nowrap;
}

@media (max-width: 48rem) {
  .orders { grid-template-columns: minmax(0, 1fr); gap: 1.5rem }
  .threads { display: none }
}
