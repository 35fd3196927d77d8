.speaker {
  display: grid;
  flex: none;
  place-items: center;
  width: 34px;
  height: 34px;
  border-radius: 50%;
  color: var(--primary-text);
  background: color-mix(in srgb, var(--primary) 14%, transparent);
}

h3 .link { font: 700 1.05rem var(--font-letter); }
h3 small { font-weight: 400; color: var(--muted-foreground); }
.buttons { display: flex; flex-wrap: wrap; justify-content: end; gap: 0.25rem; max-width: 30%; }
.comment p { white-space: pre-line; }
