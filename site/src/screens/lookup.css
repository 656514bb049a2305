.reel { display: flex; gap: 0.9rem; overflow-x: auto; padding-bottom: 0.25rem }
.episode { display: grid; gap: 0.3rem; flex-basis: 0; min-width: min-content }
.episode small { color: var(--muted-foreground); white-space: nowrap }
.episode > div { display: flex; gap: 3px }

.reel button {
  flex: 1 0 4.2rem;
  width: 4.2rem;
  height: 3.6rem;
  padding: 0.3rem 0.35rem;
  overflow: hidden;
  display: flex;
  align-items: flex-start;
  justify-content: flex-start;
  border-radius: 5px;
  background: var(--muted);
  font-size: 0.72rem;
  line-height: 1.3;
}

.reel button.out-of-order {
  background: repeating-linear-gradient(-45deg, light-dark(#f6e3ba, #4a3a19) 0 5px, light-dark(#fbf1dc, #352b17) 5px 10px);
}

.reel button:hover { box-shadow: inset 0 0 0 1px var(--muted-foreground) }
.reel button[aria-pressed="true"] { background: var(--foreground); color: var(--background) }

.stage { display: grid; grid-template-columns: minmax(0, 1fr) minmax(0, 1fr); gap: 1.5rem }

/* The answer is set like subtitles on a screen, and a flashback gets the usual sepia. */
section.frame {
  display: grid;
  grid-template: auto 1fr auto / minmax(0, 1fr);
  gap: 1rem;
  min-height: 26rem;
  padding: 1rem;
  border-radius: 14px;
  background: radial-gradient(120% 90% at 50% 0, #33304a, var(--screen-black) 70%);
  color: #f3f0ea;
  text-align: center;
}

section.frame.faded { background: radial-gradient(120% 90% at 50% 0, #5b4526, #1e1810 70%) }
.frame header { display: grid; grid-template-columns: auto 1fr auto; align-items: center }
.frame header button { align-self: center; color: inherit }
.frame hgroup p { font-size: 0.85rem }
.frame footer { display: flex; justify-content: center; align-items: center; gap: 0.6rem }
.frame footer :global(select) { flex: 0 1 11rem; width: 0; min-width: 0 }

.answers { display: grid; align-content: center; gap: 1.4rem }
.answer { display: grid; gap: 0.15rem }
.answer h3 { font: 500 0.95rem var(--font-sans) }
.said { margin: 0.2rem 0; color: var(--subtitle-yellow); font-size: 1.75rem; line-height: 1.35 }
.reason { margin: 0; color: #b8b2ab; font-size: 0.8rem }

table { width: 100%; border-collapse: collapse }
th, td { height: auto; padding: 2px; border: 0; background: none }

th {
  color: var(--muted-foreground);
  font-size: 0.75rem;
  font-weight: 400;
  line-height: 1.2;
  white-space: normal;
}

tbody th { padding-inline-end: 0.5rem; text-align: end; vertical-align: middle }
thead th { text-align: center; vertical-align: bottom }

td :global(.form) {
  display: grid;
  place-items: center;
  height: 2.45rem;
  padding: 0 0.3rem;
  font-size: 0.85rem;
}

.matrix { overflow: auto; max-height: 70vh }

.matrix caption {
  padding: 0 0 0.6rem;
  color: var(--muted-foreground);
  font: 400 0.85rem var(--font-sans);
  text-align: start;
}

.matrix thead th { min-width: 3.7rem }
.matrix th.present { color: var(--foreground); font-weight: 700 }
.matrix button { display: block; width: 100%; border-radius: 0.4em }
.matrix button:hover { box-shadow: 0 0 0 1px var(--muted-foreground) }
.matrix button[aria-pressed="true"] { box-shadow: 0 0 0 2px var(--foreground) }

.pair-story tbody th { color: var(--foreground); font-size: 0.85rem; white-space: nowrap }
.pair-story thead button { width: 100%; min-width: 4rem; font-size: 0.7rem; text-align: center }
.pair-story thead button:hover { text-decoration: underline }
.pair-story thead button[aria-pressed="true"] { color: var(--foreground); font-weight: 700 }
.pair-story td.now :global(.form) { box-shadow: inset 0 0 0 2px var(--foreground) }

@media (max-width: 72rem) {
  .stage { grid-template-columns: minmax(0, 1fr) }
}
