.remark {
  margin: 0;
  padding: 0.45rem 0.65rem;
  border-radius: var(--radius);
  white-space: pre-line;
  overflow-wrap: anywhere;
  background: var(--muted);
}

button { justify-self: start; }
