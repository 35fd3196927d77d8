.slip {
  max-width: 42rem;
  margin: 1rem auto 0;
  padding: 0.9rem 1rem 0.7rem 1.9rem;
  border-radius: 3px;
  background: var(--paper);
  box-shadow: 0 1px 2px #0002;
}

h2 { margin: 0 0 0.3rem; font: 700 1rem var(--font-letter); }
ul { margin: 0; padding: 0; list-style: none; }
li { display: flex; align-items: baseline; justify-content: space-between; gap: 0.5rem; margin: 0; }
li span { font-family: var(--font-letter); font-size: 1.02rem; }
small { color: var(--open); }
