[role="dialog"] {
  display: grid;
  gap: 0.6rem;
  padding: 0.6rem 0.9rem 0;
  border-top: 4px solid var(--ink);
  font: 0.93rem/1.4 var(--font-sans);
}

header { display: flex; align-items: center; }

h2 {
  flex: 1;
  margin: 0;
  font: 700 1.1rem/1.3 var(--font-letter);
  overflow-wrap: anywhere;
}

form { display: grid; gap: 0.6rem; }
form p { margin: 0; }

/* The buttons stay in sight when the panel has to scroll. */
footer {
  position: sticky;
  bottom: 0;
  display: flex;
  justify-content: end;
  gap: 0.5rem;
  margin: 0;
  padding: 0.6rem 0 0.8rem;
  background: var(--popover);
}

.hint { color: var(--muted-foreground); font-size: 0.85rem; }
.kinds { display: flex; gap: 0.3rem; }

.kinds label {
  position: relative;
  display: block;
  flex: auto;
  padding: 0.4rem 0.3rem;
  border: 2px solid transparent;
  border-radius: var(--radius);
  text-align: center;
  font-size: 0.87rem;
  font-weight: 600;
  color: var(--ink);
  background: color-mix(in srgb, var(--wash) 45%, transparent);
}

.kinds label:has(:checked) { border-color: var(--ink); background: var(--wash); }
.kinds label:has(:focus-visible) { outline: 2px solid var(--ring); outline-offset: 1px; }

.kinds input {
  position: absolute;
  inset: 0;
  width: 100%;
  height: 100%;
  margin: 0;
  opacity: 0;
  cursor: pointer;
}

.same-as {
  display: flex;
  flex-wrap: wrap;
  align-items: center;
  gap: 0.3rem;
  font-size: 0.85rem;
  color: var(--muted-foreground);
}

.same-as button {
  padding: 0.1rem 0.6rem;
  border: 1px solid var(--border);
  border-radius: 1rem;
  color: var(--foreground);
}

.same-as [aria-pressed="true"] { border-color: var(--ink); background: var(--wash); }
