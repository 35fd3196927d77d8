.question { --flag: var(--open); }
.question.disputed { --flag: var(--disputed); }

.counter {
  flex: none;
  width: 1.5rem;
  border-radius: 50%;
  font: 700 0.8rem/1.5rem var(--font-sans);
  text-align: center;
  color: var(--background);
  background: var(--flag);
}

.evidence strong { color: var(--flag); }

.answers {
  display: flex;
  flex-wrap: wrap;
  align-items: center;
  gap: 0.35rem;
  margin-top: 0.35rem;
  font-size: 0.85rem;
  color: var(--muted-foreground);
}

form { display: flex; flex-flow: row wrap; align-items: end; gap: 0.5rem; margin-top: 0.4rem; }
form :global(.field-pair) { flex: 0 1 24rem; }
form p { flex-basis: 100%; margin: 0; }
