.board { display: flex; flex-direction: column; height: 100%; }
.canvas { position: relative; flex: 1; min-height: 0; }
.empty { margin: auto; max-width: 26rem; border: 0; }

.key {
  display: flex;
  flex-wrap: wrap;
  justify-content: center;
  gap: 0 1.1rem;
  margin: 0;
  padding: 0.3rem 1rem;
  list-style: none;
  font-size: 0.78rem;
  color: var(--muted-foreground);
}

.key li { margin: 0; }
.open { color: var(--open); }
.disputed { color: var(--disputed); }
.assumed { color: var(--assumed); }
