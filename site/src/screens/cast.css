.cards {
  display: grid;
  grid-template-columns: repeat(auto-fill, minmax(min(17rem, 100%), 1fr));
  gap: 1rem;
  padding: 0;
  list-style: none;
}

.card { display: flex; flex-direction: column; gap: 0.6rem; margin: 0; padding: 1rem }
.card header { display: flex; align-items: center; gap: 0.6rem }
.card h3 { flex: 1; min-width: 0; font: 700 1.15rem var(--font-heading); overflow-wrap: anywhere }
.card p { margin: 0; font-size: 0.87rem }
.disguise { border: 1px dashed var(--primary-text) }

.mask {
  display: grid;
  place-items: center;
  width: 2rem;
  height: 2rem;
  border-radius: 50%;
  background: var(--screen-black);
  color: var(--subtitle-yellow);
}

.members {
  display: grid;
  gap: 0.25rem;
  margin: 0;
  padding: 0;
  font-size: 0.87rem;
  list-style: none;
}

.members li { margin: 0 }

.names { display: flex; flex-wrap: wrap; gap: 0.35rem; margin-top: auto; padding-top: 0.3rem }
.names small { display: inline-flex; align-items: center; gap: 0.2em; color: var(--primary-text) }
.names small :global(svg) { width: 0.9em; height: 0.9em }
