.board {
  display: flex;
  flex-direction: column;
  gap: 0.75rem;
  max-height: max(26rem, 100dvh - 9.5rem);
}

.board > :global(:not(dialog)) { flex: none; margin: 0 }
.hint { max-width: none; color: var(--muted-foreground); font-size: 0.85rem }

.board > .scroll-frame { flex: 0 1 auto; min-height: 0 }

.chart {
  overflow: auto;
  border: 1px solid var(--border);
  border-radius: var(--radius);
  background: var(--card);
  isolation: isolate;
}

.lanes { padding-bottom: 0.5rem }

.lanes h2 {
  position: sticky;
  left: 0;
  width: fit-content;
  margin: 0;
  padding: 0.7rem 0.8rem 0.25rem;
  color: var(--muted-foreground);
  font: 600 0.72rem var(--font-sans);
  letter-spacing: 0.05em;
  text-transform: uppercase;
}

.lane { display: flex }

.who {
  position: sticky;
  left: 0;
  z-index: 2;
  flex: 0 0 12.5rem;
  display: flex;
  align-items: center;
  padding-inline: 0.8rem 0.3rem;
  background: var(--card);
  font-size: 0.85rem;
  line-height: 1.1;
}

.track {
  position: relative;
  flex: 1;
  min-width: 0;
  min-height: 2.1rem;
  background-image: linear-gradient(to right, var(--border) 1px, transparent 0);
}

.axis {
  position: sticky;
  top: 0;
  z-index: 3;
  border-bottom: 1px solid var(--border);
  background: var(--card);
}

.axis .track { display: flex; background: none }

.axis .track > span {
  flex: 1 1 0;
  min-width: 0;
  max-height: 4.3rem;
  padding: 0.4rem 0.25rem;
  overflow: hidden;
  box-shadow: inset 1px 0 var(--border);
  font-size: 0.7rem;
  line-height: 1.25;
}

.axis b { display: block; color: var(--muted-foreground) }

.band {
  position: absolute;
  inset-block: 3px;
  border-radius: 6px 0 0 6px;
  background: var(--tone-fill, var(--muted));
  color: var(--tone, var(--foreground));
}

.band button {
  display: block;
  max-width: 100%;
  height: 100%;
  padding: 0 0.15rem 0 0.3rem;
  overflow: hidden;
  border-radius: 6px;
  border-inline-start: 6px solid var(--tone, var(--muted-foreground));
  color: inherit;
  font-size: 0.8rem;
  font-weight: 600;
  text-overflow: ellipsis;
  white-space: nowrap;
  cursor: grab;
  user-select: none;
}

.band button:hover { text-decoration: underline }
.band.held { z-index: 1; outline: 2px solid var(--tone, var(--foreground)) }
.band.held button { cursor: grabbing }

@media (max-width: 48rem) {
  .who { flex-basis: 7.5rem; font-size: 0.75rem }
}
