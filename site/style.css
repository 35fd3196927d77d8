@import "stet/look";

@palette { color: #1f5f8b; gray: warm }

:root {
  --font-size: 15px;
  --font-letter: Charter, "Iowan Old Style", Georgia, "Liberation Serif", serif;
  --font-code: ui-monospace, "SF Mono", Menlo, Consolas, "Liberation Mono", monospace;
  --desk: light-dark(#efeae0, #1b1a18);
  --paper: light-dark(#fffdf8, #282623);
  --line: light-dark(#5d6875, #97a3b0);
  --open: light-dark(#975a00, #f2bb5a);
  --assumed: light-dark(#0b6b6b, #7fd8d2);
  --disputed: light-dark(#c0262d, #ff8f8a);
}

/* One highlighter for each kind of mark. The diagram and the lists use the same colors. */
.ink-thing {
  --ink: light-dark(#17568a, #a3d0f7);
  --wash: light-dark(#d3e8fb, #22415c);
  --stroke: solid;
}

.ink-property {
  --ink: light-dark(#226234, #a5e0b1);
  --wash: light-dark(#d9f2d5, #27462e);
  --stroke: dotted;
}

.ink-relationship {
  --ink: light-dark(#76359b, #e0b8f7);
  --wash: light-dark(#f0dcfa, #49305a);
  --stroke: double;
}

.ink-quantity {
  --ink: light-dark(#775300, #f5d77c);
  --wash: light-dark(#fdeeab, #524416);
  --stroke: dashed;
}

/* Each kind has its own underline as well, for those who can't tell the colors apart. */
mark {
  padding: 0.1em 0.15em;
  border-radius: 3px;
  color: inherit;
  background: var(--wash);
  text-decoration: underline var(--stroke) var(--ink) 1.5px;
  text-underline-offset: 0.28em;
  text-decoration-skip-ink: none;
  box-decoration-break: clone;
}

mark.disputed { box-shadow: 0 0 0 2px var(--disputed); }
mark.overruled { text-decoration: line-through solid var(--foreground) 1px; opacity: 0.65; }
mark.loose { background: none; text-decoration: underline wavy var(--disputed) 1px; }

.app {
  display: grid;
  grid-template: auto minmax(0, 1fr) / minmax(0, 1fr);
  height: 100dvh;
}

.top-bar {
  display: flex;
  align-items: center;
  gap: 0.4rem;
  padding: 0.5rem 1rem;
  border-bottom: 1px solid var(--border);
}

.top-bar h1 {
  display: flex;
  align-items: center;
  gap: 0.5rem;
  margin: 0 0.75rem 0 0;
  font: 700 1.15rem var(--font-letter);
  white-space: nowrap;
}

.top-bar h1 svg { color: var(--primary-text); }

.floating-panel.mark-panel { --popover-width: 26rem; max-width: calc(100vw - 20px); padding: 0; scroll-padding-bottom: 4rem; }
.mark-panel :is(select, input:where(:not([type="checkbox"]))) { min-width: 0; width: 100%; }
.field-pair, .field-trio { display: grid; grid-template-columns: repeat(2, minmax(0, 1fr)); gap: 0.5rem; }
.field-trio { grid-template-columns: repeat(3, minmax(0, 1fr)); }
.bound { display: flex; align-items: end; gap: 0.25rem; }
.bound label { flex: 1; min-width: 0; }
.bound.bound input { flex: none; width: 3.2rem; }

/* The questions, the mentor's notes and the glossary are all lists of this kind. */
.notes-list { margin: 0; padding: 0; list-style: none; outline: none; }
.notes-list > li { display: flex; align-items: start; gap: 0.75rem; margin: 0; padding: 0.65rem 0; }
.notes-list > li + li { border-top: 1px solid var(--border); }
.notes-list > li > div { flex: 1; min-width: 0; overflow-wrap: anywhere; }
.notes-list h3 { margin: 0; font-size: 0.98rem; font-weight: 600; line-height: 1.5rem; text-wrap: wrap; }
.notes-list p { margin: 0; }
.evidence { font-size: 0.87rem; color: var(--muted-foreground); }
.shortfall { font-size: 0.87rem; color: var(--open); }
.nothing { display: flex; justify-content: center; align-items: center; gap: 0.5rem; margin: 2rem 0; text-align: center; }
.nothing:not(.success) { color: var(--muted-foreground); }

.brief-title { min-width: 0; max-width: 18rem; font-weight: 600; }
.brief-title span { overflow: hidden; text-overflow: ellipsis; white-space: nowrap; }

/* The page's name gives way to the brief's. */
@media (max-width: 800px) {
  .top-bar { gap: 0.2rem; padding-inline: 0.75rem; }
  .top-bar h1 { margin: 0; }
  .top-bar h1 span { position: absolute; clip-path: inset(50%); }
}
