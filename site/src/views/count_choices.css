.answers, .assumption-choices {
  display: flex;
  flex-wrap: wrap;
  align-items: center;
  gap: 0.35rem;
  margin-top: 0.35rem;
  font-size: 0.85rem;
  color: var(--muted-foreground);
}

.assumption-choices button:not(.ghost) { border: 1px dashed var(--assumed); box-shadow: none; }

form { display: flex; flex-flow: row wrap; align-items: end; gap: 0.5rem; margin-top: 0.4rem; }
form :global(.field-pair) { flex: 0 1 24rem; }
form p { flex-basis: 100%; margin: 0; }
