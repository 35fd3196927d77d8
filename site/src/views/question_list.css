.question { --flag: var(--open); }
.question.disputed { --flag: var(--disputed); }

.counter {
  flex: none;
  width: 1.5rem;
  border-radius: 50%;
  font: 700 0.8rem/1.5rem var(--font-sans);
  text-align: center;
  color: var(--background);
  background: var(--flag);
}

.evidence strong { color: var(--flag); }
.refusal.refusal { margin-top: 0.35rem; font-size: 0.87rem; }

.shortcut { display: flex; justify-content: end; margin-top: 0.3rem; }
.shortcut button { border: 1px dashed var(--assumed); box-shadow: none; }
