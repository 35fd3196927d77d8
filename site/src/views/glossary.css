.glossary > li { align-items: center; padding: 0.4rem 0; }

.term {
  flex: none;
  width: min(15rem, 40%);
  min-height: 0;
  padding: 0.25rem 0.6rem;
  border: 1px solid transparent;
  border-radius: var(--radius);
  font-weight: 600;
  color: var(--ink);
  background: var(--wash);
}

input.term:hover { border-color: var(--ink); }
