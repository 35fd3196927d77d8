.desk {
  height: 100%;
  overflow: auto;
  scroll-padding: 4rem;
  padding: 0 1.25rem 1.25rem;
  background: var(--desk);
}

.legend {
  position: sticky;
  top: 0;
  z-index: 1;
  display: flex;
  flex-wrap: wrap;
  justify-content: center;
  gap: 0.4rem;
  margin: 0;
  padding: 0.7rem 0;
  list-style: none;
  background: var(--desk);
}

.legend li {
  margin: 0;
  padding: 0.1rem 0.6rem;
  border-radius: 1rem;
  font-size: 0.8rem;
  color: var(--ink);
  background: var(--wash);
}

.sheet {
  max-width: 42rem;
  margin: 0 auto;
  padding: 1.5rem 1.9rem;
  border-radius: 3px;
  font: 1.06rem/1.85 var(--font-letter);
  overflow-wrap: anywhere;
  user-select: none;
  background: var(--paper);
  box-shadow: 0 1px 2px #0002, 0 6px 20px #0001;
}

.sheet p { margin: 0 0 0.7em; }

sup {
  margin-right: 0.25em;
  font: 600 0.62rem/0 var(--font-sans);
  color: var(--muted-foreground);
}

/* Each kind has its own underline as well, for those who can't tell the colors apart. */
mark {
  padding: 0.1em 0.15em;
  border-radius: 3px;
  color: inherit;
  background: var(--wash);
  text-decoration: underline var(--stroke) var(--ink) 1.5px;
  text-underline-offset: 0.28em;
  text-decoration-skip-ink: none;
  box-decoration-break: clone;
}

mark, .word { cursor: pointer; }
.word { border-radius: 2px; }
.word:hover { background: color-mix(in srgb, var(--foreground) 9%, transparent); }

.mention {
  text-decoration: underline solid color-mix(in srgb, var(--ink) 45%, transparent) 1.5px;
  text-underline-offset: 0.28em;
}

/* Once the form has closed, the selection is only shown as the keyboard's cursor. */
:is(.selecting, :focus-visible) .selected {
  color: var(--primary-foreground);
  background: var(--primary);
}

.desk:focus-visible { outline-offset: -2px; }
.how { margin: 0 0 0.7rem; text-align: center; font-size: 0.85rem; color: var(--muted-foreground); }

mark.disputed { box-shadow: 0 0 0 2px var(--disputed); }
mark.overruled { text-decoration: line-through solid var(--foreground) 1px; opacity: 0.65; }
mark.loose { background: none; text-decoration: underline wavy var(--disputed) 1px; }
