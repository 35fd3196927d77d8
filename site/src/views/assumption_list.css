.assumptions { border-top: 1px solid var(--border); }
header { display: flex; align-items: center; justify-content: space-between; gap: 1rem; margin-top: 0.8rem; }
h2 { margin: 0; font-size: 1.05rem; color: var(--assumed); }

.letter {
  flex: none;
  width: 1.5rem;
  border: 1px solid;
  font: 700 0.8rem/1.4rem var(--font-sans);
  text-align: center;
  color: var(--assumed);
}

.aside :is(.letter, h3) { color: var(--muted-foreground); }
.aside .letter { border-style: dashed; }
