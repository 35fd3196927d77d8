/* It's positioned so that the text for screen readers scrolls in it, and doesn't stretch the page. */
.desk {
  position: relative;
  height: 100%;
  overflow: auto;
  scroll-padding: 4rem;
  padding: 0 1.25rem 1.25rem;
  background: var(--desk);
}

.legend {
  position: sticky;
  top: 0;
  z-index: 1;
  display: flex;
  flex-wrap: wrap;
  justify-content: center;
  gap: 0.4rem;
  margin: 0;
  padding: 0.7rem 0;
  list-style: none;
  background: var(--desk);
}

.legend::before { content: "Marks"; padding: 0.1rem 0.2rem; font-size: 0.8rem; color: var(--muted-foreground); }

.legend li {
  margin: 0;
  padding: 0.1rem 0.6rem;
  border-radius: 1rem;
  font-size: 0.8rem;
  color: var(--ink);
  background: var(--wash);
}

.sheet {
  max-width: 42rem;
  margin: 0 auto;
  padding: 1.5rem 1.9rem;
  border-radius: 3px;
  font: 1.06rem/1.85 var(--font-letter);
  overflow-wrap: anywhere;
  user-select: none;
  background: var(--paper);
  box-shadow: 0 1px 2px #0002, 0 6px 20px #0001;
}

.sheet p { margin: 0 0 0.7em; }

sup {
  margin-right: 0.25em;
  font: 600 0.62rem/0 var(--font-sans);
  color: var(--muted-foreground);
}

mark, .word { cursor: pointer; }
.word { border-radius: 2px; }
.word:hover { background: color-mix(in srgb, var(--foreground) 9%, transparent); }

.mention {
  text-decoration: underline solid color-mix(in srgb, var(--ink) 45%, transparent) 1.5px;
  text-underline-offset: 0.28em;
}

/* Once the form has closed, the selection is only shown as the keyboard's cursor. */
:is(.selecting, :focus-visible) .selected {
  color: var(--primary-foreground);
  background: var(--primary);
}

.desk:focus-visible { outline-offset: -2px; }
.how { margin: 0 auto 0.7rem; max-width: 28rem; text-wrap: balance; text-align: center; font-size: 0.85rem; color: var(--muted-foreground); }
mark { transition: box-shadow 0.15s, background 0.15s; }
mark.lit:not(.disputed) { box-shadow: 0 0 0 2px var(--ink); }
.tracing mark:not(.lit) { --wash: transparent; box-shadow: none; }

/* A small speech bubble. */
mark.commented::after {
  content: "";
  display: inline-block;
  width: 0.62em;
  height: 0.52em;
  margin: 0 -0.3em 0 0.1em;
  border-radius: 0.3em 0.3em 0.3em 0;
  vertical-align: 0.65em;
  background: var(--primary-text);
}

@media (max-width: 500px) {
  .desk { padding-inline: 0.6rem; }
  .legend { gap: 0.25rem; }
  .legend::before { display: none; }
  .sheet { padding: 1rem; line-height: 2; }
}
