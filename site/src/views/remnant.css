.remnant {
  margin-left: 0.3em;
  padding: 0.05em 0.4em;
  border: 1px solid;
  border-radius: 1em;
  font: 600 0.72rem var(--font-sans);
  white-space: nowrap;
  color: var(--open);
}
