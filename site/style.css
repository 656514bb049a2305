@import "stet/look";

@palette { color: #b9770e; gray: warm; buttons: ink }

:root {
  --font-heading: "Iowan Old Style", "Palatino Linotype", Palatino, Georgia, "Liberation Serif", serif;
  --subtitle-yellow: #ffe27a;
  --screen-black: #17151c;
}

/* Each tone has one color, from warm for the familiar to cool for the formal. */
[data-tone="familiar"] {
  --tone: light-dark(#b23a1c, #ffab8f);
  --tone-fill: light-dark(#fde0d4, #55261a);
}

[data-tone="neutral"] {
  --tone: light-dark(#1e6b4c, #8fdcb8);
  --tone-fill: light-dark(#d7f0e2, #173f30);
}

[data-tone="formal"] {
  --tone: light-dark(#24558f, #a5c9f7);
  --tone-fill: light-dark(#dde9f8, #1f3552);
}

[data-tone="reverent"] {
  --tone: light-dark(#653a9e, #d0b4fa);
  --tone-fill: light-dark(#eadffa, #3b2859);
}

h1 { font-size: 2.1rem }
h2 { font-family: var(--font-heading); font-size: 1.4rem }
main.flow { max-width: 88rem; min-width: 0 }
:where(main.flow section) { border-top: 0; padding-top: 0 }

.brand { font: 700 1.15rem/1.1 var(--font-heading); white-space: normal }
.brand svg { flex: none; background: var(--screen-black); color: var(--subtitle-yellow) }
.tools { display: flex; align-items: center; gap: 0.25rem }
.tools select { flex: 1; min-width: 0 }

.scroller { overflow-x: auto }
.scroll-frame { position: relative; display: grid; grid-template: minmax(0, 1fr) / minmax(0, 1fr) }
.scroll-frame > * { container-type: scroll-state }

dialog.editor { width: min(40rem, 100vw - 1.5rem); max-width: none }
dialog.editor footer { display: flex; justify-content: flex-end; gap: 0.5rem }
dialog.editor footer .danger { margin-inline-end: auto }
dialog.editor fieldset { display: grid; gap: 0.5rem; min-width: 0 }
dialog.editor fieldset > small { color: var(--muted-foreground) }

/* A file's check gives way to a short window, so that Save stays in view. */
dialog.editor:has(.file-check),
dialog.editor:has(.file-check) > form { display: flex; flex-direction: column; min-height: 0 }

.form-row { display: flex; align-items: center; gap: 0.5rem }
.form-row > :is(select, input, label) { flex: 1 1 0; min-width: 0 }
.form-row > label { align-self: start }
.add-row { justify-self: start }
.field { display: grid; gap: 0.35rem }
.field small { color: var(--muted-foreground) }
.alert.verdict { display: block; min-height: 3rem; margin: 0 }

section.another-look {
  display: block;
  padding: 0.7rem 1rem 0.4rem;
  border: 1px solid var(--primary-text);
  border-radius: var(--radius);
  background: light-dark(#fffaee, #231e14);
}

.another-look > header {
  display: flex;
  align-items: center;
  justify-content: space-between;
  gap: 1rem;
  margin: 0 0 0.4rem;
}

.another-look h2 { margin: 0; font-size: 1.15rem }
.another-look ul { max-height: 28dvh; margin: 0; padding: 0; overflow-y: auto; list-style: none }

.badge.waiting {
  padding-inline: 0.45em;
  border-radius: 1em;
  background: var(--subtitle-yellow);
  color: var(--screen-black);
  font-weight: 700;
}

.form-row > input.long { flex-grow: 2.2 }

@media (max-width: 36rem) {
  .brand { font-size: 1rem }
  .form-row { flex-wrap: wrap }
  .form-row > :is(select, input, label) { flex-basis: 38% }
  .form-row > select:first-child { flex-basis: 100% }
  fieldset .form-row { padding-bottom: 0.6rem; border-bottom: 1px solid var(--border) }
  fieldset .form-row > select:not(:first-child) { flex-basis: 25% }
}
